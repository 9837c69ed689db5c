// Undoes the damage that software does to a link on its way. Nothing here knows which files exist.
import unicode
import ./extensions

// Each forwarding service may encode a link once more, and each page may escape it once more.
const max_layers = 4

// Returns the link, and then what's left after each kind of damage is undone in turn. This and the
// next function are for src/readings.stet, which the rest of the program uses.
pub fn repair_steps(link: Str) -> List<Text> {
  claim result.has(link)

  var steps = layers(link, decode_escapes)
  for _ in 0..max_layers { undo(edit steps, decode_entities) }
  undo(edit steps, decode_mojibake)
  undo(edit steps, drop_glued_tail)
  undo(edit steps, tidy_slashes)
  undo(edit steps, trim_punctuation)
  steps
}

// Returns the steps, and what each becomes if only later kinds of damage are undone. An address
// that looks encoded may also have run into its surroundings, as in "100%25.pdf&from=mail".
pub fn with_shortcuts(steps: [Text]) -> List<Text> {
  claim every step in steps { result.has(step) }

  var found = copy steps
  if steps.size == 1 { return found }
  for decoded in layers(steps[0], decode_escapes) {
    for unescaped in layers(decoded, decode_entities) {
      for text in [unescaped, decode_mojibake(unescaped)] {
        found.push_unique(trim_punctuation(tidy_slashes(drop_glued_tail(text))))
      }
    }
  }

  found
}

// Returns the link, and what's left after each layer of one kind of damage is undone.
fn layers(link: Str, repair: fn(Str) -> Text) -> List<Text> {
  var steps: List<Text> = [link]
  for _ in 0..max_layers { undo(edit steps, repair) }
  steps
}

fn undo(edit steps: List<Text>, repair: fn(Str) -> Text) {
  latest = steps.last() else panic("the link itself is the first step")
  repaired = repair(latest)
  if repaired != latest { steps.push(repaired) }
}

// Decodes one layer of %XX escapes, which old software writes in Latin-1. An escape or a character
// that was cut in two is dropped.
fn decode_escapes(link: Str) -> Text {
  whole = match link.cut_last('%') {
    (before, some(digits)) if digits.size < 2 and digits.bytes.all(is_hex_digit) => before
    else => link
  }

  bytes = whole.percent_decode_lenient()
  bytes.trim_partial_char().utf8() else Text.from_latin1(bytes)
}

fn is_hex_digit(byte: u8) -> Bool { byte.to_digit(16) is not none }

// Undoes one layer of HTML's escaping. A full HTML decoder would also turn "cut&copy" into "cut©".
fn decode_entities(link: Str) -> Text {
  (start, rest) = link.cut('&')
  var decoded = copy start
  for piece in (rest else return decoded).split('&') {
    if piece.cut(';') is (name, some(after)) and entity(name) is some(c) {
      decoded.add("{c}{after}")
    } else {
      decoded.add("&{piece}")
    }
  }

  decoded
}

// Returns the character that "&name;" stands for.
fn entity(name: Str) -> Char? {
  match name {
    "amp" => '&'
    "quot" => '"'
    "apos" => '\''
    "lt" => '<'
    "gt" => '>'
    "nbsp" => ' '
    else => numbered_char(try name.strip_prefix("#"))
  }
}

// As in a browser, 0 is no character, and 128 to 159 are those of Windows-1252.
fn numbered_char(number: Str) -> Char? {
  is_hex = number.get(0) is some('x' | 'X')
  code = try if is_hex { number[1..].parse_digits(16) } else { number.parse_digits(10) }
  if code == 0 { return none }
  windows_extras.get(code - 0x80) else Char.of(try u32.of(code))
}

// What Windows-1252 makes of the bytes 0x80 to 0x9f. It reads the others as Latin-1 does.
const windows_extras: List<Char> =
  "€\u{81}‚ƒ„…†‡ˆ‰Š‹Œ\u{8d}Ž\u{8f}\u{90}‘’“”•–—˜™š›œ\u{9d}žŸ".char_list()

// Undoes reading UTF-8 as Windows-1252, which turns "é" into "Ã©".
fn decode_mojibake(link: Str) -> Text {
  var bytes = List<u8>()
  for c in link.chars {
    code = if windows_extras.find(c) is some(at) { 0x80 + at } else { Int(c) }
    bytes.push(u8.of(code) else return link)
  }

  bytes.into_text() else link
}

// Drops markup that ran into the link, or a parameter such as "?utm_source=mail" that became part
// of its path.
fn drop_glued_tail(link: Str) -> Text {
  var start = 0, end = find_tail(link, 0)

  // In "manual#rev=2.pdf", that's the rest of the name, and dropping it would lose the version.
  while not extensions.surely_ends(link[start..end]) {
    start = extension_after_number(link, end) else break
    end = find_tail(link, start)
  }

  link[..end]
}

// Returns the link's size if no tail begins at `start` or later.
fn find_tail(link: Str, start: Int) -> Int {
  for at in start..link.size {
    if begins_tail(link.bytes[at..]) { return at }
  }

  link.size
}

// Returns the first dot that may begin an extension, and follows a digit at `start` or later.
fn extension_after_number(link: Str, start: Int) -> Int? {
  number = start + try link.bytes[start..].find_where(byte => byte.is_digit())
  for at in number..link.size - 1 {
    if link[at] != '.' { continue }
    ending = link[at + 1..].cut('.').0
    if extensions.may_be(ending[..find_tail(ending, 0)]) { return at }
  }

  none
}

const parameter_name = ascii_set_where(c => c.is_letter() or c == '_')

fn begins_tail(rest: [u8]) -> Bool {
  if rest[0] is '?' | '&' | '#' {
    name_end = rest.skip(1, parameter_name)
    name_end > 1 and rest.get(name_end) == '='
  } else {
    [`">`, "</", "<br", "]("].any(markup => rest.starts_with(markup))
  }
}

fn tidy_slashes(link: Str) -> Text {
  link.replace("\\", "/").split('/').filter(part => part != "").join("/")
}

const closing_punctuation: List<Char> = `.,;:!?)]}>"'*|…”’»。`.char_list()

// Drops the end of the sentence that the link stood in.
fn trim_punctuation(link: Str) -> Text {
  unicode.split_suffix_where(link, c => c.is_space() or closing_punctuation.has(c)).0
}
