// The units that the tables show time in, and how seconds are rounded to them.

pub module

must be proved
must only panic explicitly

pub table Unit | singular: Str {
  seconds      | "second"
  minutes      | "minute"
}

// Returns the nearest whole amount. Half a minute goes up.
internal fn Unit.round(self, seconds: i128) -> i128 {
  match self {
    :seconds => seconds
    :minutes => seconds.floor_div(60) + if seconds.floor_mod(60) >= 30 { 1 } else { 0 }
  }
}

// Rounds each part's seconds up or down, so that the amounts add up to `total`. They're the nearest
// amounts whenever those do.
internal fn Unit.round_parts(self, take parts: List<Size>, total: i128) -> List<Size> {
  match self {
    :seconds => parts
    :minutes => share_minutes(parts, total)
  }
}

// Each part gets its whole minutes. The rest go to the parts with the most seconds left over, and
// among equals to the earlier.
fn share_minutes(parts: [Size], total: i128) -> List<Size> {
  spare = total - parts.sum(part => i128(part / 60))

  // Parts with more than `cutoff` seconds left over go up, and so do `ties` of those with just
  // that.
  var cutoff = 59, ties = spare
  while cutoff > 1 {
    count = parts.count(part => part % 60 == cutoff)
    if count >= ties { break }
    ties -= count
    cutoff -= 1
  }

  var minutes = List<Size>()
  for part in parts {
    wins_tie = part % 60 == cutoff and ties > 0
    if wins_tie { ties -= 1 }
    minutes.push(part / 60 + if part % 60 > cutoff or wins_tie { 1 } else { 0 })
  }

  minutes
}

// ## The terms of the claims

// Whether the amount is less than one unit from these seconds. So in seconds it's exact.
internal spec fn Unit.is_near(self, amount: Int, seconds: Int) -> Bool {
  match self {
    :seconds => amount == seconds
    :minutes => -60 < amount * 60 - seconds < 60
  }
}
