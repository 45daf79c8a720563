// Arithmetic on stretches of whole seconds.

pub module

part proofs/spans

// The seconds from `start` up to, but not including, `end`.
pub data Span { start: Int, end: Int } where start <= end

pub spec fn Span.has(self, second: Int) -> Bool { @start <= second < @end }

// The span's length. It's an i128 since a span may be as long as all the Ints.
pub fn Span.seconds(self) -> i128 {
  claim result == @end - @start

  i128(@end) - @start
}

// Whether any of these spans has that second.
pub spec fn covers(spans: [Span], second: Int) -> Bool {
  any span in spans { span.has(second) }
}

// Whether the spans are in order, and none is empty or overlaps or touches another.
pub spec fn are_apart(spans: [Span]) -> Bool {
  (every span in spans { span.start < span.end }) and every j in 0..spans.size {
    every i in 0..j { spans[i].end < spans[j].start }
  }
}

// A set of seconds, kept as its unbroken stretches.
pub type Timeline { pub readonly spans: List<Span> }
  claim are_apart(@spans)

pub spec fn Timeline.has(self, second: Int) -> Bool { covers(@spans, second) }

pub spec fn Timeline.has_all(self, span: Span) -> Bool {
  every second in span.start..span.end { @has(second) }
}

// Merges spans that overlap or touch. They may come in any order.
pub fn Timeline.of(spans: [Span]) -> Timeline {
  claim every second: Int { result.has(second) == covers(spans, second) }

  var sorted = copy spans
  sorted.sort_by_int(span => span.start)

  var merged = List<Span>()
  for at, span in sorted {
    invariant every done in merged {
      every next in sorted[at..] { done.start <= next.start }
    }

    invariant every second: Int { covers(merged, second) == covers(sorted[..at], second) }

    if span.start == span.end { continue }
    if merged.last() is some(last) and span.start <= last.end {
      merged[merged.size - 1] = Span { start: last.start, end: max(last.end, span.end) }
    } else {
      merged.push(span)
    }
  }

  Timeline { spans: merged }
}

// Returns the timeline of spans that need no merging.
internal fn Timeline.of_apart(spans: [Span]) -> Timeline {
  proved require are_apart(spans)
  claim result.spans == spans

  Timeline { spans }
}

// Returns the seconds of `window` that aren't in this timeline.
pub fn Timeline.gaps_in(self, window: Span) -> Timeline {
  claim every second: Int {
    result.has(second) == (window.has(second) and not @has(second))
  }

  var gaps = List<Span>(), start = window.start
  for at, span in @spans {
    invariant are_apart(gaps) and window.start <= start
    invariant every gap in gaps { gap.end < start }
    invariant every done in @spans[..at] { done.end <= start }
    invariant every second: Int {
      covers(gaps, second) == (window.has(second) and second < start and not covers(@spans, second))
    }

    end = min(span.start, window.end)
    if start < end { gaps.push(Span { start, end }) }
    start = max(start, span.end)
  }

  if start < window.end { gaps.push(Span { start, end: window.end }) }
  Timeline { spans: gaps }
}

// Returns the seconds that are in both timelines. It searches `other` for each of this timeline's
// spans, so a long `other` costs little.
pub fn Timeline.intersection(self, other: Timeline) -> Timeline {
  claim every second: Int { result.has(second) == (@has(second) and other.has(second)) }

  var common = List<Span>()
  for at, span in @spans {
    invariant every done in common {
      every next in @spans[at..] { done.end < next.start }
    }

    // `common` is the answer for the spans that are done.
    invariant every second: Int {
      covers(common, second) == (covers(@spans[..at], second) and other.has(second))
    }

    common.extend(other.cut_to(span).spans)
  }

  Timeline { spans: common }
}

// Returns the seconds of this timeline that are in `window`.
fn Timeline.cut_to(self, window: Span) -> Timeline {
  claim every second: Int { result.has(second) == (@has(second) and window.has(second)) }
  claim every span in result.spans { window.start <= span.start and span.end <= window.end }

  first = @spans.partition_point(span => span.end <= window.start)
  var pieces = List<Span>()
  for at in first..@spans.size {
    // `pieces` is the answer for the spans that are done.
    invariant every second: Int {
      covers(pieces, second) == (covers(@spans[..at], second) and window.has(second))
    }

    start = max(@spans[at].start, window.start)
    end = min(@spans[at].end, window.end)
    if start >= end { break }
    pieces.push(Span { start, end })
  }

  Timeline { spans: pieces }
}

// Counts the seconds of `window` that are in this timeline, by looking at each one.
pub spec fn Timeline.count_in(self, window: Span) -> Int {
  range_list(window.start, window.end).count(second => @has(second))
}

// Returns how many of this timeline's seconds are in `window`.
pub fn Timeline.seconds_in(self, window: Span) -> i128 {
  claim result == @count_in(window)

  pieces = @cut_to(window)
  proof lengths_count_seconds(pieces.spans, window.start, window.end)
  pieces.spans.sum(span => span.seconds())
}
