import ./testing/samples { span }

test "two spans overlap if they share even one number" {
  expect span(3, 9).overlap(span(5, 6)) == span(5, 6)
  expect span(3, 9).overlap(span(9, 12)) == span(9, 9)
  expect span(3, 9).overlap(each(span(1, 2), span(10, 12))) is none
}
