// How times and priorities are written.
part of input

// The last second of the year 9999. Any time since 1978-01-12 is larger if it's in milliseconds.
const last_time = 253_402_300_799

table BadNumber | message: error.Sentence {
  empty         | "is empty, but must be a whole number"
  not_whole     | "must be a whole number"
  too_late      | "is after the year 9999 (times are seconds, and this one may be milliseconds)"
  too_large     | "is too large for 64 bits"
  below_one     | "must be 1 or more"
}

fn parse_time(text: Str) -> Int {
  claim if succeeds { spells(text.trim(), result) and result <= last_time }

  time = parse_whole(text) catch :too_large { fail BadNumber.too_late }
  if time > last_time { fail BadNumber.too_late }
  time
}

fn parse_priority(text: Str) -> Priority {
  Priority.of(parse_whole(text)) else fail BadNumber.below_one
}

fn parse_whole(text: Str) -> Int {
  claim if succeeds { spells(text.trim(), result) }

  if text.is_blank() { fail BadNumber.empty }
  whole = whole_part(text) else fail BadNumber.not_whole
  whole.parse_int() catch e {
    is_too_large = e is :too_large and not whole.starts_with("-")
    fail if is_too_large { BadNumber.too_large } else { BadNumber.not_whole }
  }
}

// Whether the text is written as a time is, even if it's too large to be one.
fn is_whole_number(text: Str) -> Bool {
  claim result == spells_a_number(text.trim())

  whole = whole_part(text) else return false
  _ = whole.parse_int() catch e { return e is :too_large }
  true
}

// Returns what comes before the point, if only zeros follow it. A spreadsheet may write 5 as 5.0.
fn whole_part(text: Str) -> Str? {
  (whole, fraction) = text.trim().cut('.')
  if fraction is some(digits) and (digits.is_empty() or digits.bytes.any(digit => digit != '0')) {
    return none
  }

  whole
}
