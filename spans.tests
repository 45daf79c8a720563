// Few enough seconds that generated spans often overlap, touch or tie.
type Near = Int where -12 <= it <= 12

fn spans_of(pairs: [(Int, Int)]) -> List<Span> {
  pairs.map(((a, b)) => Span { start: min(a, b), end: max(a, b) })
}

fn near_spans(pairs: [(Near, Near)]) -> List<Span> { spans_of(pairs.map(((a, b)) => (a, b))) }

fn timeline(pairs: [(Int, Int)]) -> Timeline { Timeline.of(spans_of(pairs)) }

fn is_in(spans: [Span], second: Int) -> Bool { spans.any(span => span.start <= second < span.end) }

// The model asks about one second at a time, and collects the unbroken runs.
fn runs_where(is_counted: fn(Int) -> Bool) -> List<Span> {
  var runs = List<Span>(), start = -13
  for second in -13..=13 {
    if is_counted(second) { continue }
    if start < second { runs.push(Span { start, end: second }) }
    start = second + 1
  }

  runs
}

test "spans that overlap, nest, repeat or touch are merged" {
  expect timeline([(5, 20), (0, 10)]).spans == spans_of([(0, 20)])
  expect timeline([(0, 30), (5, 10), (20, 25)]).spans == spans_of([(0, 30)])
  expect timeline([(0, 10), (0, 10)]).spans == spans_of([(0, 10)])
  expect timeline([(0, 10), (10, 20)]).spans == spans_of([(0, 20)])
}

test "a second's gap keeps spans apart, and empty ones are dropped" {
  expect timeline([(11, 20), (0, 10), (30, 30)]).spans == spans_of([(0, 10), (11, 20)])
  expect timeline([]).spans.is_empty()
}

test "merging matches the model" (pairs: List<(Near, Near)>) {
  spans = near_spans(pairs)
  expect Timeline.of(spans).spans == runs_where(second => is_in(spans, second))
}

test "gaps stop at the window's edges" {
  window = Span { start: 0, end: 100 }
  expect timeline([(-5, 10), (40, 50), (90, 200)]).gaps_in(window).spans
    == spans_of([(10, 40), (50, 90)])
  expect timeline([]).gaps_in(window).spans == [window]
  expect timeline([(Int.min_value(), Int.max_value())]).gaps_in(window).spans.is_empty()
}

test "gaps match the model" (pairs: List<(Near, Near)>, a: Near, b: Near) {
  spans = near_spans(pairs)
  window = Span { start: min(a, b), end: max(a, b) }
  expect Timeline.of(spans).gaps_in(window).spans
    == runs_where(second => is_in([window], second) and not is_in(spans, second))
}

test "timelines that only touch have nothing in common" {
  expect timeline([(10, 20)]).intersection(timeline([(0, 10), (20, 30)])).spans.is_empty()
}

test "an intersection matches the model" (a: List<(Near, Near)>, b: List<(Near, Near)>) {
  left = near_spans(a)
  right = near_spans(b)
  expect Timeline.of(left).intersection(Timeline.of(right)).spans
    == runs_where(second => is_in(left, second) and is_in(right, second))
}

test "the longest span's length doesn't overflow" {
  all_time = Span { start: Int.min_value(), end: Int.max_value() }
  expect all_time.seconds() == 18_446_744_073_709_551_615
  expect Timeline.of([all_time]).seconds_in(Span { start: -5, end: 5 }) == 10
}

test "counting seconds matches the model" (pairs: List<(Near, Near)>, a: Near, b: Near) {
  spans = near_spans(pairs)
  window = Span { start: min(a, b), end: max(a, b) }
  var count = 0
  for second in window.start..window.end {
    if is_in(spans, second) { count += 1 }
  }

  expect Timeline.of(spans).seconds_in(window) == count
}
