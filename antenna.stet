// One antenna's bookings, which are made a pass at a time and never changed.

pub module

must be proved
must only panic explicitly

import sorted { SortedMap }
import ./spans { Span }

// How many seconds the antenna takes to change satellites.
pub type Turnaround = Int where it >= 0, "can't be negative"

// The antenna serves the satellite during `span`, which is part or all of the merged pass `pass`.
pub data Booking { satellite: Text, span: Span, pass: Span }

// Whether the booking is less than its whole merged pass.
pub fn Booking.is_cut(self) -> Bool { @span != @pass }

internal type Antenna {
  minimum: Int,
  turnaround: Turnaround,
  by_start: SortedMap<Int, Booking>,

  // Each leads from a booking's start to a later one's, past gaps that are too narrow for any other
  // satellite. Without them, every long pass would look at each of the week's bookings.
  shortcuts: Map<Int, Int> = Map(),
}

internal fn Antenna.new(minimum: Int, turnaround: Turnaround) -> Antenna {
  Antenna { minimum, turnaround, by_start: SortedMap.new() }
}

// Returns the bookings in order of time.
internal fn Antenna.bookings(self) -> List<Booking> { @by_start.values() }

// Books every stretch of the pass that's free and long enough. A satellite's passes have to be
// offered in order of time, and can't overlap.
internal fn Antenna.offer(edit self, satellite: Str, pass: Span) {
  stretches = @free_stretches(satellite, pass)
  for span in stretches {
    _ = @by_start.put(span.start, Booking { satellite, span, pass })
  }
}

// Returns what's left of the pass, in stretches that are long enough, without other satellites'
// bookings and the turnaround around each.
fn Antenna.free_stretches(edit self, satellite: Str, pass: Span) -> List<Span> {
  var stretches = List<Span>(), at = pass.start
  while at < pass.end {
    if @stretch_in_gap(satellite, at, pass.end) is some(stretch) { stretches.push(stretch) }
    next = @first_after(at)?.span else break
    if @last_up_to(at)?.span is some(last) and @is_narrow(last, next) {
      _ = @shortcuts.get_or_insert(last.start, next.start)
    }

    at = @follow_shortcuts(next.start)
  }

  stretches
}

// Returns what the satellite can use between `from` and `to`, before the next booking starts. Only
// the bookings on either side matter, since the others keep clear of those.
fn Antenna.stretch_in_gap(self, satellite: Str, from: Int, to: Int) -> Span? {
  // These are 128 bits, since the turnaround may be any Int.
  var start = i128(from), end = i128(to)
  if @last_up_to(from) is some(last) and last.satellite != satellite {
    start = max(start, i128(last.span.end) + @turnaround)
  }

  if @first_after(from) is some(next) { end = min(end, i128(next.span.start) - @turnaround) }
  if end - start >= @shortest() { Span { start: Int(start), end: Int(end) } } else { none }
}

// Whether there's no room between two bookings for a third satellite's.
fn Antenna.is_narrow(self, before: Span, after: Span) -> Bool {
  i128(after.start) - before.end < 2 * i128(@turnaround) + @shortest()
}

// Returns where the shortcuts lead from this second. It lengthens those that it takes, so that a
// long chain of them is soon a short one.
fn Antenna.follow_shortcuts(edit self, from: Int) -> Int {
  var at = from
  while @shortcuts.get(at) is some(next) {
    further = @shortcuts.get(next) else return next
    @shortcuts[at] = further
    at = further
  }

  at
}

// No booking is empty, even if the minimum is 0.
fn Antenna.shortest(self) -> Int { max(@minimum, 1) }

// Returns the last booking that starts at this second or before it.
fn Antenna.last_up_to(self, second: Int) -> read Booking? {
  var earlier = @by_start.iter().at_most(second).descending()
  earlier.next()?.value
}

// Returns the first booking that starts after this second.
fn Antenna.first_after(self, second: Int) -> read Booking? {
  var later = @by_start.iter().greater_than(second)
  later.next()?.value
}
