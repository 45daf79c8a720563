// The units that the tables show time in, and how seconds are rounded to them.

pub module

must be proved
must only panic explicitly

pub table Unit | singular: Str {
  seconds      | "second"
  minutes      | "minute"
}

// Returns the nearest whole amount. Half a minute goes up.
internal fn Unit.round(self, seconds: i128) -> i128 {
  claim result == @nearest(seconds)
  claim @is_near(result, seconds)

  match self {
    :seconds => seconds
    :minutes => seconds.floor_div(60) + if seconds.floor_mod(60) >= 30 { 1 } else { 0 }
  }
}

// Rounds each part's seconds up or down in place, so that the amounts add up to `total`. They're
// the nearest amounts whenever those do.
internal fn Unit.round_parts(self, edit parts: [Int], total: i128) {
  proved require every part in parts { part >= 0 }
  proved require @is_near(total, parts.sum())
  claim @are_parts(parts, old parts, total)

  match self {
    :seconds => {}
    :minutes => parts.copy_from(share_minutes(parts, total))
  }
}

// Each part gets its whole minutes. The rest go to the parts with the most seconds left over, and
// among equals to the earlier.
fn share_minutes(parts: [Int], total: i128) -> List<Int> {
  proved require every part in parts { part >= 0 }
  proved require Unit.minutes.is_near(total, parts.sum())
  claim Unit.minutes.are_parts(result, parts, total)

  spare = total - parts.sum(part => i128(part / 60))

  // Parts with more than `cutoff` seconds left over go up, and so do `ties` of those with just
  // that.
  var cutoff = 59, ties = spare
  while cutoff > 1 {
    invariant 1 <= cutoff <= 59 and ties >= 0
    invariant ties + parts.count(part => part % 60 > cutoff) == spare

    count = parts.count(part => part % 60 == cutoff)
    if count >= ties { break }
    ties -= count
    cutoff -= 1
  }

  var minutes = List<Int>()
  for at, part in parts {
    invariant minutes.size == at and 0 <= ties <= parts[at..].count(part => part % 60 == cutoff)
    invariant minutes.sum()
        + ties
        + parts[at..].sum(part => part / 60)
        + parts[at..].count(part => part % 60 > cutoff)
      == total
    invariant every done in 0..at {
      minutes[done] == parts[done] / 60 + 1 and parts[done] % 60 >= cutoff
        or minutes[done] == parts[done] / 60 and parts[done] % 60 <= cutoff
    }

    wins_tie = part % 60 == cutoff and ties > 0
    if wins_tie { ties -= 1 }
    minutes.push(part / 60 + if part % 60 > cutoff or wins_tie { 1 } else { 0 })
  }

  minutes
}

// **No part leaves its nearest amount unless the sum needs it to.**
internal proof fn nearest_parts_are_kept(unit: Unit, amounts: [Int], parts: [Int], total: Int) {
  require unit.are_parts(amounts, parts, total)
  require parts.sum(part => unit.nearest(part)) == total
  claim amounts == parts.map(part => unit.nearest(part))
}

// ## The terms of the claims

// Whether the amount is less than one unit from these seconds. So in seconds it's exact.
internal spec fn Unit.is_near(self, amount: Int, seconds: Int) -> Bool {
  match self {
    :seconds => amount == seconds
    :minutes => -60 < amount * 60 - seconds < 60
  }
}

// The amount that's nearest to these seconds, or the larger if two are as near.
internal spec fn Unit.nearest(self, seconds: Int) -> Int {
  match self {
    :seconds => seconds
    :minutes => (seconds + 30).floor_div(60)
  }
}

// Whether the amounts stand for these parts' seconds, add up to `total`, and aren't moved from the
// nearest amounts in both directions. So no more of them are moved than the sum needs.
internal spec fn Unit.are_parts(self, amounts: [Int], parts: [Int], total: Int) -> Bool {
  amounts.size == parts.size
    and amounts.sum() == total
    and (every at, part in parts { @is_near(amounts[at], part) })
    and ((every at, part in parts { amounts[at] >= @nearest(part) })
      or (every at, part in parts { amounts[at] <= @nearest(part) }))
}
