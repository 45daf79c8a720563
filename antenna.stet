// One antenna's bookings, which are made a pass at a time and never changed.

pub module

must be proved
must only panic explicitly

import sorted { SortedMap }
import ./spans { Span }

// How many seconds the antenna takes to change satellites.
pub type Turnaround = Int where it >= 0, "can't be negative"

// The antenna serves the satellite during `span`, which is part or all of the merged pass `pass`.
pub data Booking { satellite: Text, span: Span, pass: Span }

// Whether the booking is less than its whole merged pass.
pub fn Booking.is_cut(self) -> Bool { @span != @pass }

internal type Antenna { minimum: Int, turnaround: Turnaround, by_start: SortedMap<Int, Booking> }

internal fn Antenna.new(minimum: Int, turnaround: Turnaround) -> Antenna {
  Antenna { minimum, turnaround, by_start: SortedMap.new() }
}

// Returns the bookings in order of time.
internal fn Antenna.bookings(self) -> List<Booking> { @by_start.values() }

// Books every stretch of the pass that's free and long enough. A satellite's passes have to be
// offered in order of time, and can't overlap.
internal fn Antenna.offer(edit self, satellite: Str, pass: Span) {
  for span in @free_stretches(satellite, pass) {
    _ = @by_start.put(span.start, Booking { satellite, span, pass })
  }
}

// Returns what's left of the pass, in stretches that are long enough, without other satellites'
// bookings and the turnaround around each.
fn Antenna.free_stretches(self, satellite: Str, pass: Span) -> List<Span> {
  var stretches = List<Span>(), at = pass.start
  while at < pass.end {
    // Only the bookings on either side of a gap matter, since the others keep clear of those. The
    // sums are in 128 bits, since the turnaround may be any Int.
    var start = i128(at), end = i128(pass.end)
    if @last_up_to(at) is some(before) and before.satellite != satellite {
      start = max(start, i128(before.span.end) + @turnaround)
    }

    after = @first_after(at)
    if after is some(next) { end = min(end, i128(next.span.start) - @turnaround) }
    if end - start >= @shortest() { stretches.push(Span { start: Int(start), end: Int(end) }) }
    at = after?.span.start else break
  }

  stretches
}

// No booking is empty, even if the minimum is 0.
fn Antenna.shortest(self) -> Int { max(@minimum, 1) }

// Returns the last booking that starts at this second or before it.
fn Antenna.last_up_to(self, second: Int) -> read Booking? {
  var earlier = @by_start.iter().at_most(second).descending()
  earlier.next()?.value
}

// Returns the first booking that starts after this second.
fn Antenna.first_after(self, second: Int) -> read Booking? {
  var later = @by_start.iter().greater_than(second)
  later.next()?.value
}
