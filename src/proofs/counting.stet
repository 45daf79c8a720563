// Why adding up the lengths of a timeline's spans counts each of its seconds once.
part of spans

pub proof fn lengths_count_seconds(spans: [Span], start: Int, end: Int) {
  require are_apart(spans), start <= end
  require every span in spans { start <= span.start and span.end <= end }
  claim spans.sum(span => span.seconds())
    == range_list(start, end).count(second => covers(spans, second))

  if spans.last() is some(last) {
    earlier = spans[..spans.size - 1]
    lengths_count_seconds(earlier, start, last.start)
    prove range_list(start, last.start).count(second => covers(spans, second))
      == range_list(start, last.start).count(second => covers(earlier, second))
    prove range_list(last.start, last.end).count(second => covers(spans, second)) == last.seconds()
    prove range_list(last.end, end).count(second => covers(spans, second)) == 0
  }
}
