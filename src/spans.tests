import ./testing/samples { span }

test "two spans overlap if they share even one number" {
  expect span(3, 9).overlap(span(5, 6)) == span(5, 6)
  expect span(3, 9).overlap(span(9, 12)) == span(9, 9)
  expect span(3, 9).overlap(each(span(1, 2), span(10, 12))) is none
}

test "a span that's added joins one that it touches, which goes last" {
  var listed: List<Span> = [span(3, 4), span(9, 9)]
  add_span(edit listed, span(7, 7))
  add_span(edit listed, span(5, 5))
  expect listed == [span(9, 9), span(7, 7), span(3, 5)]
}
