// Lemmas that go between whole spans and their single seconds.
part of spans

// Adding up the lengths of a timeline's spans counts each of its seconds once.
pub proof fn lengths_count_seconds(spans: [Span], start: Int, end: Int) {
  require are_apart(spans), start <= end
  require every span in spans { start <= span.start and span.end <= end }
  claim spans.sum(span => span.seconds())
    == range_list(start, end).count(second => covers(spans, second))

  if spans.last() is some(last) {
    earlier = spans[..spans.size - 1]
    lengths_count_seconds(earlier, start, last.start)
    prove range_list(start, last.start).count(second => covers(spans, second))
      == range_list(start, last.start).count(second => covers(earlier, second))
    prove range_list(last.start, last.end).count(second => covers(spans, second)) == last.seconds()
    prove range_list(last.end, end).count(second => covers(spans, second)) == 0
  }
}

// Two spans that overlapped would both have the later one's first second.
pub proof fn none_overlap(left: [Span], right: [Span]) {
  require every second: Int { not (covers(left, second) and covers(right, second)) }
  claim every a in left {
    every b in right { min(a.end, b.end) <= max(a.start, b.start) }
  }

  prove every a in left {
    every b in right { min(a.end, b.end) <= max(a.start, b.start) }
  } by {
    prove not (covers(left, max(a.start, b.start)) and covers(right, max(a.start, b.start)))
  }
}
