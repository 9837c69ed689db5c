// The forms in which links and addresses are compared.
import text_search
import unicode

// A link or an address, with each of its forms. The examples are for "Guides/Café Menu_v2.1.PDF".
pub type Name {
  pub readonly text: Text,
  // Without case or accents: "guides", "/", "cafe", "menu", "v2.1" and "pdf".
  pub readonly words: List<Text>,
  // Without separators either, except between digits: "guides/cafemenuv2.1pdf".
  pub readonly key: Text,
  // With one sign for the characters that look alike in print: "gu1des/cafemenuv2.1pdf".
  pub readonly shape: Text,
  // Every number that could be a version: "2.1".
  pub readonly numbers: List<Text>,
}
  claim @numbers == numbers_of(@text)

pub fn Name.new(text: Str) -> Name {
  claim result.text == text

  words = words_in(text)
  Name { text, key: words.join(""), shape: shape_of(words), numbers: numbers_in(words), words }
}

pub fn numbers_of(text: Str) -> List<Text> { numbers_in(words_in(text)) }

// Returns the key's folders, with their final slash.
pub fn Name.folder_key(self) -> Str { @key[..@key.size - @file_key().size] }

pub fn Name.file_key(self) -> Str { @key.cut_last('/').1 else @key }

// Returns whether one of the name's words ends this far into its key.
pub fn Name.ends_a_word(self, key_size: Int) -> Bool {
  var end = 0
  for word in @words {
    end += word.size
    if end == key_size { return true }
  }

  false
}

// If the key has this start, returns the rest of the name, with its separators.
pub fn Name.rest_after(self, start: Str) -> List<Char>? {
  if not @key.starts_with(start) { return none }
  chars = plain_chars(@text)
  var left = start.char_list().count(c => c is not '.' | '-'), at = 0
  while left > 0 {
    if not is_separator(chars, at) { left -= 1 }
    at += 1
  }

  copy chars[at..]
}

// Splits at separators. A number such as 2.1 or 2024-03 stays in one word, with a dot where it had
// just a dot, and otherwise a hyphen. Each slash is a word of its own.
fn words_in(text: Str) -> List<Text> {
  chars = plain_chars(text)
  var words = List<Text>(), word = "", gap = ""
  for at, c in chars {
    if is_separator(chars, at) {
      gap.push_char(c)
      continue
    }

    if gap != "" and ends_with_digit(word) and c.is_digit() {
      word.add(if gap == "." { "." } else { "-" })
    } else if word != "" and (gap != "" or c == '/' or word == "/") {
      words.push(replace(edit word, ""))
    }

    word.push_char(c)
    gap = ""
  }

  if word != "" { words.push(word) }
  words
}

// Drops case, accents, ligatures and invisible characters, and writes every script's digits in
// ASCII.
fn plain_chars(text: Str) -> List<Char> {
  var chars = List<Char>()
  for c in text_search.fold(unicode.nfkc(text)).chars {
    if unicode.digit_value(c) is some(digit) {
      chars.push(Char(u8('0' + digit)))
    } else if not unicode.is_default_ignorable(c) {
      chars.push(c)
    }
  }

  chars
}

fn is_separator(chars: [Char], at: Int) -> Bool {
  match chars[at] {
    '/' | '#' | '%' | '&' | '@' => false
    // Between words it's a form's way to write a space, but "c++" isn't "c".
    '+' => is_in_word(chars.get(at - 1)) and is_in_word(chars.get(at + 1))
    c => unicode.category(c).label[0] is 'P' | 'Z' or unicode.category(c) is :control
  }
}

fn is_in_word(neighbor: Char?) -> Bool {
  neighbor is some(c) and (c.is_digit() or unicode.is_letter(c))
}

fn ends_with_digit(text: Str) -> Bool { text.bytes.last() is some(byte) and byte.is_digit() }

// Two names that differ in a digit never have the same shape, and nor do "v1.2" and "v12".
fn shape_of(words: [Text]) -> Text {
  var shape = ""
  for word in words {
    signs = word.replace("o", "0").replace("l", "1").replace("i", "1").replace("-", ".")
    if ends_with_digit(shape) and signs[0].is_digit() { shape.push('.') }
    shape.add(signs)
  }

  shape.replace("rn", "m")
}

const number_bytes = ascii_set("0123456789.-")
const digits = ascii_set("0123456789")

// A letter that ends a word right after a number is a part of it, since 2a and 2b are two versions.
fn numbers_in(words: [Text]) -> List<Text> {
  var numbers = List<Text>()
  for word in words {
    var rest = word[..]
    while rest.find_in(digits) is some(start) {
      var end = rest.skip(start, number_bytes)
      if end + 1 == rest.size and rest[end].is_letter() { end += 1 }
      numbers.push(rest[start..end])
      rest = rest[end..]
    }
  }

  numbers
}
