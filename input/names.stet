// How names look, and which ones a file may have.
part of input

// A Braille cell with no dots looks like a space, though Unicode calls it a symbol.
const blank_braille: Char = '\u{2800}'

// The satellites' names so far. `accepted` saves working out a name's appearance on every row.
type Names { accepted: Set<Text> = Set(), by_appearance: Map<Text, Spelling> = Map() }
  claim every name in @accepted {
    appearance(name) != "" and @by_appearance.get(appearance(name))?.name == name
  }

  claim every name in @accepted { has_no_control_space(name) }

type Spelling { name: Text, first_line: Int }

// Refuses a name that can't be seen, or that looks like another. Seconds that both had would be
// counted twice, in two rows that read the same, and to merge them would be a guess. A tab or the
// like is refused in any name, since it looks like a space in a file but not in the tables.
fn Names.accept(edit self, name: Str, line: Int) {
  claim if succeeds { @accepted.has(name) and @accepted.has_all(old @accepted) }

  if @accepted.has(name) { return }
  seen = appearance(name)
  if seen.is_empty() { fail BadLine { line, problem: :no_satellite } }
  if @by_appearance.get(seen) is some(other) {
    fail BadLine { line, problem: :looks_like_line(other.first_line) }
  }

  if name.chars.any(is_control_space) { fail BadLine { line, problem: :control_space_in_name } }

  @by_appearance[seen] = Spelling { name, first_line: line }
  @accepted.add(name)
}

fn Names.first_line(self, name: Str) -> Int {
  proved require @accepted.has(name)

  @by_appearance[appearance(name)].first_line
}

// Whether it's white space that the tables can't print. Unicode's white space has six control
// characters, which are the tab, LF, U+000B, U+000C, CR and U+0085, and two separators, U+2028 and
// U+2029. Those eight are unsafe to print, and the rest of it is spaces of various widths. No cell
// holds LF or CR, so that leaves the six that a name is refused for.
fn is_control_space(char: Char) -> Bool { char.is_space() and char.is_unsafe_to_print() }

// What a person sees of a name. That leaves out invisible marks, the characters that the tables
// print as U+FFFD, the kind and number of spaces between words, and how accents are encoded.
fn appearance(name: Str) -> Text {
  var visible = ""
  for char in name.chars {
    if is_invisible(char) or char.is_unsafe_to_print() or char == '\u{fffd}' { continue }
    visible.push_char(if char == blank_braille { ' ' } else { char })
  }

  unicode.words(unicode.nfc(visible)).join(" ")
}

// Unicode's list leaves out the three marks for annotations, though they have no width either.
fn is_invisible(char: Char) -> Bool {
  unicode.is_default_ignorable(char) or char is '\u{fff9}'..='\u{fffb}'
}
