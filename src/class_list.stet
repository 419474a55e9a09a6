// Reads the file of a class's answers, which has a line such as "Ana: A, D, H and I" for each
// pupil.
import unicode
import ./lamps { Lamps, Socket }

pub data Pupil { name: Text, chosen: Lamps }

pub data BadLine { number: Int }

fn parse_letters(text: Str) -> Lamps? {
  var chosen: Lamps = 0
  for word in unicode.split_where(text, character => character.is_space() or character == ',') {
    if word.equals_no_case_ascii("and") { continue }
    for letter in word.bytes {
      chosen |= lamps.only(try Socket.of(Int(letter.lower_ascii()) - 'a'))
    }
  }

  chosen
}

fn parse_line(line: Str) -> Pupil? {
  (typed_name, letters) = line.cut(':')
  name = unicode.trim(typed_name)
  if name.is_empty() { return none }
  Pupil { name, chosen: try parse_letters(try letters) }
}

// Files that were joined leave one at the start of a line, or several if some held nothing else.
fn skip_byte_order_marks(line: Str) -> Str {
  var rest = line
  while rest.strip_prefix("\u{feff}") is some(after) { rest = after }
  rest
}

// The space after the # tells a note from a pupil with a name such as "#3".
fn is_note(trimmed: Str) -> Bool {
  rest = trimmed.strip_prefix("#") else return false
  next = rest.chars.first() else return true
  next.is_space()
}

// Fails at the first line that isn't blank, a note or a pupil's.
pub fn parse(text: Str) -> List<Pupil> {
  var pupils = List<Pupil>()
  for index, line in text.lines() {
    trimmed = unicode.trim(skip_byte_order_marks(line))
    if trimmed.is_empty() or is_note(trimmed) { continue }
    pupils.push(parse_line(trimmed) else fail BadLine { number: index + 1 })
  }

  pupils
}
