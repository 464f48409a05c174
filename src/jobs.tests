import ./labels
import ./testing/samples { line_of }

fn new_job() -> Job { Job(Cable(6, labels.parse("7,1-4;DEAD,2"))) }

test "each step is listed, and changes the label" {
  var job = new_job()
  job.move(2, 5)
  job.cut(4)
  job.connect(line_of("8", 9), 6)

  expect labels.format(job.before.label) == "7,1-4;DEAD,2"
  expect labels.format(job.after.label) == "7,1-1;DEAD,1;7,3-3;DEAD,1;7,2-2;8,9-9"
  expect job.steps
    == [:move(line_of("7", 2), 2, 5), :cut(line_of("7", 4), 4), :connect(line_of("8", 9), 6)]
}

test "a refused step changes nothing" {
  var job = new_job()
  expect job.cut(5) fails Refusal.already_dead(5)
  expect job.move(5, 6) fails Refusal.already_dead(5)
  expect job.move(1, 2) fails Refusal.in_use(2, line_of("7", 2))
  expect job.move(1, 1) fails Refusal.in_use(1, line_of("7", 1))
  expect job.connect(line_of("8", 1), 4) fails Refusal.in_use(4, line_of("7", 4))
  expect job.connect(line_of("7", 3), 5) fails Refusal.already_carried(3, line_of("7", 3))
  expect job.untag(1) fails Refusal.not_bad(1)
  expect job.untag(5) fails Refusal.not_bad(5)
  expect job == new_job()
}
