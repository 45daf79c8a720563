// Arithmetic on stretches of whole seconds.

// The seconds from `start` up to, but not including, `end`.
pub data Span { start: Int, end: Int } where start <= end

pub spec fn Span.has(self, second: Int) -> Bool { @start <= second < @end }

// Whether any of these spans has that second.
pub spec fn covers(spans: [Span], second: Int) -> Bool {
  any span in spans { span.has(second) }
}

// Whether the spans are in order, and none is empty or overlaps or touches another.
pub spec fn are_apart(spans: [Span]) -> Bool {
  (every span in spans { span.start < span.end }) and every j in 0..spans.size {
    every i in 0..j { spans[i].end < spans[j].start }
  }
}

// A set of seconds, kept as its unbroken stretches.
pub type Timeline { pub readonly spans: List<Span> }
  claim are_apart(@spans)

pub spec fn Timeline.has(self, second: Int) -> Bool { covers(@spans, second) }

// Merges spans that overlap or touch. They may come in any order.
pub fn Timeline.of(spans: [Span]) -> Timeline {
  claim every second: Int { result.has(second) == covers(spans, second) }

  var sorted = copy spans
  sorted.sort_by_int(span => span.start)

  var merged = List<Span>()
  for at, span in sorted {
    invariant are_apart(merged)
    invariant every done in merged {
      every next in sorted[at..] { done.start <= next.start }
    }

    invariant every second: Int { covers(merged, second) == covers(sorted[..at], second) }

    if span.start == span.end { continue }
    if merged.last() is some(last) and span.start <= last.end {
      merged[merged.size - 1] = Span { start: last.start, end: max(last.end, span.end) }
    } else {
      merged.push(span)
    }
  }

  Timeline { spans: merged }
}
