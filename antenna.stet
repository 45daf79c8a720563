// One antenna's bookings, which are made a pass at a time and never changed.

pub module

must be proved
must only panic explicitly

import sorted { SortedMap }
import ./spans { Span, are_apart }

// How many seconds the antenna takes to change satellites.
pub type Turnaround = Int where it >= 0, "can't be negative"

// The antenna serves the satellite during `span`, which is part or all of the merged pass `pass`.
pub data Booking { satellite: Text, span: Span, pass: Span }

// Whether the booking is less than its whole merged pass.
pub fn Booking.is_cut(self) -> Bool { @span != @pass }

internal type Antenna {
  internal readonly minimum: Int,
  internal readonly turnaround: Turnaround,
  by_start: SortedMap<Int, Booking>,

  // Each leads from a booking's start to a later one's, past gaps that are too narrow for any other
  // satellite. Without them, every long pass would look at each of the week's bookings.
  shortcuts: Map<Int, Int> = Map(),
}
  claim @by_start.is_valid()
  claim every start: Int {
    if @by_start.get(start) is some(booking) { start == booking.span.start < booking.span.end }
  }

  claim every a: Booking {
    every b: Booking {
      if @has(a) and @has(b) and a.span.start < b.span.start { a.leaves_time_for(b, @turnaround) }
    }
  }

  claim every from, to in @shortcuts { from < to and @by_start.has(to) and @is_full(from, to) }

internal fn Antenna.new(minimum: Int, turnaround: Turnaround) -> Antenna {
  claim result.minimum == minimum and result.turnaround == turnaround
  claim every booking: Booking { not result.has(booking) }

  Antenna { minimum, turnaround, by_start: SortedMap.new() }
}

// Returns the bookings in order of time.
internal fn Antenna.bookings(self) -> List<Booking> {
  claim every booking in result { @has(booking) }
  claim every booking: Booking {
    if @has(booking) { result.has(booking) }
  }

  claim take_turns(result, @turnaround)

  proof @entries_are_bookings()
  @by_start.values()
}

// Books every stretch of the pass that's free and long enough.
internal fn Antenna.offer(edit self, satellite: Str, pass: Span) {
  proved require @is_next(satellite, pass)
  claim @minimum == old @minimum and @turnaround == old @turnaround

  // **No booking is moved or shortened.**
  claim every booking: Booking {
    if (old self).has(booking) { @has(booking) }
  }

  claim every booking: Booking {
    if @has(booking) and not (old self).has(booking) {
      booking.satellite == satellite
        and booking.pass == pass
        and is_usable(booking.span, pass, @minimum)
    }
  }

  claim every span: Span {
    if (old self).is_free(satellite, pass, span) {
      any booking: Booking { @has(booking) and booking.serves(satellite, span) }
    }
  }

  stretches = @free_stretches(satellite, pass)
  spec before = self
  for at, span in stretches {
    invariant every booking: Booking {
      @has(booking)
        == (before.has(booking)
          or (booking.satellite == satellite
            and booking.pass == pass
            and stretches[..at].has(booking.span)))
    }

    @add(Booking { satellite, span, pass })
  }

  prove every span in stretches { @has(Booking { satellite, span, pass }) }
}

fn Antenna.add(edit self, take booking: Booking) {
  proved require booking.span.start < booking.span.end
  proved require every other: Booking {
    if @has(other) {
      other.leaves_time_for(booking, @turnaround) or booking.leaves_time_for(other, @turnaround)
    }
  }

  claim @minimum == old @minimum and @turnaround == old @turnaround
  claim every other: Booking {
    @has(other) == ((old self).has(other) or other == old booking)
  }

  _ = @by_start.put(booking.span.start, booking)
}

// Returns what's left of the pass, in stretches that are long enough, without other satellites'
// bookings and the turnaround around each.
fn Antenna.free_stretches(edit self, satellite: Str, pass: Span) -> List<Span> {
  proved require @is_next(satellite, pass)
  claim identical(self, Antenna { ..old self, shortcuts: @shortcuts })
  claim are_apart(result)
  claim every stretch in result { @is_free(satellite, pass, stretch) }
  claim every span: Span {
    if @is_free(satellite, pass, span) {
      any stretch in result { is_within(span, stretch) }
    }
  }

  var stretches = List<Span>(), at = pass.start
  while at < pass.end {
    invariant identical(@by_start, old @by_start)
      and @minimum == old @minimum
      and @turnaround == old @turnaround
    invariant pass.start <= at and (stretches.is_empty() or @by_start.has(at))
    invariant are_apart(stretches)
    invariant every stretch in stretches {
      stretch.end <= at and @is_free(satellite, pass, stretch)
    }

    invariant every span: Span {
      if span.start < at and @is_free(satellite, pass, span) {
        any stretch in stretches { is_within(span, stretch) }
      }
    }

    if @stretch_in_gap(satellite, at, pass.end) is some(stretch) { stretches.push(stretch) }
    next = @first_after(at)?.span else break
    if @last_up_to(at)?.span is some(last) and @is_narrow(last, next) {
      _ = @shortcuts.get_or_insert(last.start, next.start)
    }

    at = @follow_shortcuts(next.start)
  }

  stretches
}

// Returns what the satellite can use between `from` and `to`, before the next booking starts. Only
// the bookings on either side matter, since the others keep clear of those.
fn Antenna.stretch_in_gap(self, satellite: Str, from: Int, to: Int) -> Span? {
  // These are 128 bits, since the turnaround may be any Int.
  var start = i128(from), end = i128(to)
  if @last_up_to(from) is some(last) and last.satellite != satellite {
    start = max(start, i128(last.span.end) + @turnaround)
  }

  if @first_after(from) is some(next) { end = min(end, i128(next.span.start) - @turnaround) }
  if end - start >= @shortest() { Span { start: Int(start), end: Int(end) } } else { none }
}

// Whether there's no room between two bookings for a third satellite's.
fn Antenna.is_narrow(self, before: Span, after: Span) -> Bool {
  i128(after.start) - before.end < 2 * i128(@turnaround) + @shortest()
}

// Returns where the shortcuts lead from this second. It lengthens those that it takes, so that a
// long chain of them is soon a short one.
fn Antenna.follow_shortcuts(edit self, from: Int) -> Int {
  proved require @by_start.has(from)
  claim identical(@by_start, old @by_start)
    and @minimum == old @minimum
    and @turnaround == old @turnaround
  claim from <= result and @by_start.has(result) and @is_full(from, result)

  var at = from
  while @shortcuts.get(at) is some(next) {
    invariant from <= at and @by_start.has(at) and @is_full(from, at)

    further = @shortcuts.get(next) else return next
    @shortcuts[at] = further
    at = further
  }

  at
}

// No booking is empty, even if the minimum is 0.
fn Antenna.shortest(self) -> Int { max(@minimum, 1) }

// Returns the last booking that starts at this second or before it.
fn Antenna.last_up_to(self, second: Int) -> read Booking? {
  claim if result is some(last) { @has(last) and last.span.start <= second }
  claim every other: Booking {
    if @has(other) and other.span.start <= second {
      result is some(last) and other.span.start <= last.span.start
    }
  }

  proof @entries_are_bookings()
  var earlier = @by_start.iter().at_most(second).descending()
  earlier.next()?.value
}

// Returns the first booking that starts after this second.
fn Antenna.first_after(self, second: Int) -> read Booking? {
  claim if result is some(first) { @has(first) and first.span.start > second }
  claim every other: Booking {
    if @has(other) and other.span.start > second {
      result is some(first) and first.span.start <= other.span.start
    }
  }

  proof @entries_are_bookings()
  var later = @by_start.iter().greater_than(second)
  later.next()?.value
}

// ## The terms of the claims

// Whether each booking ends a whole turnaround before any later one of another satellite's. One
// satellite's are only a second apart or more, since two that touched would be one booking.
pub spec fn take_turns(bookings: [Booking], turnaround: Int) -> Bool {
  every j in 0..bookings.size {
    every i in 0..j { bookings[i].leaves_time_for(bookings[j], turnaround) }
  }
}

pub spec fn Booking.leaves_time_for(self, next: Booking, turnaround: Int) -> Bool {
  @span.end + (if @satellite == next.satellite { 1 } else { turnaround }) <= next.span.start
}

// Whether this booking gives the satellite all of the span.
pub spec fn Booking.serves(self, satellite: Str, span: Span) -> Bool {
  @satellite == satellite and is_within(span, @span)
}

// Whether this booking is another satellite's, and is less than a turnaround from the span.
pub spec fn Booking.blocks(self, satellite: Str, span: Span, turnaround: Int) -> Bool {
  @satellite != satellite and are_near(@span, span, turnaround)
}

// Whether the span is part of the pass, and is neither empty nor under the minimum.
pub spec fn is_usable(span: Span, pass: Span, minimum: Int) -> Bool {
  is_within(span, pass) and span.start < span.end and span.end - span.start >= minimum
}

pub spec fn is_within(inner: Span, outer: Span) -> Bool {
  outer.start <= inner.start and inner.end <= outer.end
}

pub spec fn are_near(a: Span, b: Span, turnaround: Int) -> Bool {
  a.start < b.end + turnaround and b.start < a.end + turnaround
}

internal spec fn Antenna.has(self, booking: Booking) -> Bool {
  @by_start.get(booking.span.start) == booking
}

// Whether the pass comes after all of the satellite's own bookings.
internal spec fn Antenna.is_next(self, satellite: Str, pass: Span) -> Bool {
  every own: Booking {
    if @has(own) and own.satellite == satellite { own.span.end < pass.start }
  }
}

// Whether the span is a usable part of the pass that no booking blocks.
internal spec fn Antenna.is_free(self, satellite: Str, pass: Span, span: Span) -> Bool {
  is_usable(span, pass, @minimum) and every other: Booking {
    not (@has(other) and other.blocks(satellite, span, @turnaround))
  }
}

// Whether any span that's long enough, and starts between the two seconds, is too near to a booking
// that starts at `from` or later.
spec fn Antenna.is_full(self, from: Int, to: Int) -> Bool {
  every span: Span {
    if from <= span.start < to and span.end - span.start >= max(@minimum, 1) {
      any booking: Booking {
        @has(booking) and from <= booking.span.start and are_near(booking.span, span, @turnaround)
      }
    }
  }
}

// The map's iterators are described by its entries, and the claims above by its lookups.
proof fn Antenna.entries_are_bookings(self) {
  claim sorted.is_ascending(@by_start.entries())
  claim every entry in @by_start.entries() {
    entry.key == entry.value.span.start and @has(entry.value)
  }

  claim every booking: Booking {
    if @has(booking) {
      any entry in @by_start.entries() { entry.value == booking }
    }
  }

  @by_start.is_ascending_when_valid()
  prove every entry in @by_start.entries() { @by_start.get(entry.key) == entry.value } by {
    sorted.lookup_finds_entries(@by_start.entries(), entry)
  }
}
