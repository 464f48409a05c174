// What the commands print. A long report is handed over a line at a time, and never held whole.
import unicode
import ./cables { Cable }
import ./colors { ColorTable, pairs_per_bundle }
import ./jobs { Job }
import ./labels
import ./recounts { Recount }
import ./spans { Positive }

pub fn location(cable: Cable, color_table: ColorTable, pair: Positive) -> Text {
  proved require color_table.is_enough_for(cable.size)

  "pair {pair}: {color_table.place_of(pair, cable.size)}"
}

// Lists every pair under its bundle, with its wires' colors and what it carries.
pub fn list_pairs<E>(cable: Cable, color_table: ColorTable, print: fn(Str) fails E) {
  proved require color_table.is_enough_for(cable.size)

  print("Label: {labels.format(cable.label)}")

  number_width = "{cable.size}".size
  wires_width = color_table.widest_wires()
  for pair in 1..=cable.size {
    place = color_table.place_of(pair, cable.size)
    if (pair - 1) % pairs_per_bundle == 0 { print("\n{place.bundle}") }

    number = "{pair}".pad_start(number_width)
    carried: Text = match cable.content_of(pair) {
      :dead => labels.dead_word
      :bad => labels.bad_word
      :live(line) => "{line}"
    }

    print("  {number}  {unicode.pad_end(place.wires, wires_width)}  {carried}")
  }
}

pub fn list_work<E>(job: Job, color_table: ColorTable, print: fn(Str) fails E) {
  proved require color_table.is_enough_for(job.before.size)

  print("Old label: {labels.format(job.before.label)}")
  print("New label: {labels.format(job.after.label)}")
  print("\nWork list, in order:")

  for index, step in job.steps {
    match step {
      :cut(line, from) => {
        print("{index + 1}. Cut {line} dead")
        print("     from {location(job.before, color_table, from)}")
      }
      :connect(line, to) => {
        print("{index + 1}. Connect {line}")
        print("     to   {location(job.before, color_table, to)}")
      }
      :move(line, from, to) => {
        print("{index + 1}. Move {line}")
        print("     from {location(job.before, color_table, from)}")
        print("     to   {location(job.before, color_table, to)}")
      }
      :tag(at) => {
        print("{index + 1}. Tag as damaged")
        print("     at   {location(job.before, color_table, at)}")
      }
      :untag(at) => {
        print("{index + 1}. Remove the damage tag")
        print("     at   {location(job.before, color_table, at)}")
      }
      :recount(Recount { from, to }) => print("{index + 1}. Recount {from} as {to}")
    }
  }
}
