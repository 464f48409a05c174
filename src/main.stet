// The paircount command. It reads the arguments and the color table, and chooses the exit code.
import cli
import io
import system
import ./cables { Cable }
import ./colors { ColorTable }
import ./jobs { Job }
import ./labels
import ./reports
import ./spans { Positive }
import ./splices
import ./wording

// Decodes and rewrites a telephone cable's count label, such as '12,101-150;DEAD,25;7,1-25'.
data Options {
  size: Positive,     // how many pairs the cable has
  colors: cli.File?,  // a color table to use in place of the standard 25-pair code
  command: Command,
}

Options is cli.Cli {
  size as "-s --size PAIRS", colors as "-c --colors FILE", command as "COMMAND"
}

type Command =
  | find(label: Text, feeder_pair: Text)  // say where a feeder pair, such as 12,117, is
  | show(label: Text)                     // list every pair's colors and what it carries
  // write the new label and work list for 'move 10-12 to 51', 'cut 9', 'connect 7,26-28 to 60',
  // 'repair 10-12 40 7,3-4', 'clear 10-12' or 'recount 12,101-150 as 14,1-50'
  | splice(label: Text, change: ChangeTexts)

type ChangeTexts = List<Text> where it.size > 0

table Trouble | exit_code: u8 {
  refused     | 1
  bad_input   | 2
  lost_output | 3
}

type Failure { trouble: Trouble, message: Text }

fn stop(trouble: Trouble, message: Str) -> never { fail Failure { trouble, message } }

fn read_colors(file: cli.File?) -> ColorTable {
  named = file else return colors.standard()
  text = io.read_text(named.path()) catch e { stop(:bad_input, e.unquoted()) }
  colors.parse(text) catch mistake { stop(:bad_input, "{named.text()}: {mistake}") }
}

fn read_cable(size: Positive, label: Str) -> Cable {
  written = labels.parse(label) catch mistake { stop(:bad_input, "{mistake}") }
  Cable(size, written) catch mismatch { stop(:bad_input, "{mismatch}") }
}

fn find(cable: Cable, color_table: ColorTable, wanted: Str) -> Text {
  proved require color_table.is_enough_for(cable.size)

  line = labels.parse_feeder_pair(wanted)
    else stop(:bad_input, "expected one feeder pair, such as 12,117, but got \"{wanted}\"")
  pair = cable.find(line) else stop(:refused, "this cable doesn't carry feeder pair {line}")
  "{line} is on {reports.location(cable, color_table, pair)}"
}

fn splice(cable: Cable, written: [Text]) -> Job {
  claim if succeeds { result.before == cable }

  wanted = written.map(text => wording.parse(text) catch e {
    advice = match e {
      wording.Mistake(mistake) => mistake.advice
      labels.Mistake(mistake) => mistake.advice
    }

    stop(:bad_input, "can't read the change \"{text}\": {advice}")
  })

  splices.plan(cable, wanted) catch refused {
    stop(:refused, "change {refused.index + 1}, \"{written[refused.index]}\": {refused.refusal}")
  }
}

fn run(options: Options, print: fn(Str) fails io.Error) {
  color_table = read_colors(options.colors)
  cable = match options.command {
    :find(label, _) | :show(label) | :splice(label, _) => read_cable(options.size, label)
  }

  // This follows the label, so that a mistyped size isn't blamed on the table.
  color_table.check_is_enough_for(cable.size) catch mistake { stop(:bad_input, "{mistake}") }

  match options.command {
    :find(_, wanted) => print(find(cable, color_table, wanted))
    :show(_) => reports.list_pairs(cable, color_table, print)
    :splice(_, written) => reports.list_work(splice(cable, written), color_table, print)
  }
}

fn report(trouble: Trouble, message: Str) -> u8 {
  io.report(trouble.exit_code, "paircount: {system.unquoted_line(message)}")
}

fn report_lost_output(reason: io.Error) -> u8 {
  report(:lost_output, "the output is incomplete: {reason}")
}

pub fn main() -> u8 {
  // If cli printed the help, losing it would exit with 101.
  options = cli.read<Options>("paircount", prints_help: false) catch e {
    if e.reason is not :help { return cli.report(e) }
    io.with_stdout(add => for line in e.help { add("{line}\n") }) catch reason {
      return report_lost_output(reason)
    }

    return 0
  }

  io.with_stdout(add => run(options, line => add("{line}\n"))) catch e {
    return match e {
      Failure(failure) => report(failure.trouble, failure.message)
      io.Error(reason) => report_lost_output(reason)
    }
  }

  0
}
