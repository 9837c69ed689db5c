// Finds the marks of a revision that aren't numbers, and tells whether a link has lost one.
import unicode
import ./names { Name }

// Returns where the name's revision letters are in its key.
fn letters(name: Name) -> List<Int> {
  text = unicode.nfkc(name.text)
  chars = text.char_list()
  var found = List<Int>(), start = 0, end = 0
  for at, c in chars {
    end += c.utf8_size()
    if not is_revision_letter(chars, at) { continue }

    // Each stretch runs from one letter through the next, so it has the same key as in the name.
    found.push((found.last() else 0) + Name(text[start..end]).key.size - 1)
    start = end - 1
  }

  found
}

// It's a capital that makes a word by itself, when capitals also begin words. So the B of
// "RevBGuide" is one, but the F and the G of "PDFGuide" aren't.
fn is_revision_letter(chars: [Char], at: Int) -> Bool {
  next = chars.get(at + 1)
  ends_word = if is_capital(next) { is_small(chars.get(at + 2)) } else { not is_small(next) }
  chars[at] is 'A'..='Z' and not is_capital(chars.get(at - 1)) and ends_word
}

fn is_capital(neighbor: Char?) -> Bool { neighbor is some(c) and unicode.is_upper(c) }

fn is_small(neighbor: Char?) -> Bool { neighbor is some(c) and unicode.is_lower(c) }

// The link and the name look the same in print.
pub fn has_misread_letter(link: Name, name: Name) -> Bool {
  typed = lined_up(link.key)
  letters(name).any(at => typed[lined_up(name.key[..at]).size] != name.key[at])
}

// Gives the keys that have one shape the same size, where an m is as wide as "rn".
fn lined_up(key: Str) -> Text { key.replace("m", "mm").replace(".", "").replace("-", "") }

// The link is the start of the name.
pub fn has_cut_off_letter(link: Name, name: Name) -> Bool {
  letters(name).any(at => at >= link.key.size)
}

// The link is one typo from the name.
pub fn has_mistyped_letter(link: Name, name: Name) -> Bool {
  letters(name).any(at => is_typo_at(link, name, at))
}

// A typo may have several places, as when "RevGGuide" loses a G. It's enough that this is one.
fn is_typo_at(link: Name, name: Name, at: Int) -> Bool {
  if link.key.size == name.key.size { return link.key[at] != name.key[at] }

  (before, letter, after) = (name.key[..at], name.key[at..=at], name.key[at + 1..])
  typed = link.key.strip_prefix(before)?.strip_suffix(after) else return false
  if not typed.contains(letter) { return true }

  // "RevAB" is another revision than "RevB". But "RevvB" isn't, and nor is a letter in another
  // word.
  added = typed.replace(letter, "")
  doubles_neighbor = added != ""
    and (before.ends_with(added) and typed.ends_with(letter)
      or after.starts_with(added) and typed.starts_with(letter))
  not doubles_neighbor and not link.ends_a_word(at + 1)
}

// Returns whether the link was cut off between one of the name's numbers and the letters that come
// before the next dot, as "tool-4.0" is from "tool-4.0-beta.zip".
pub fn has_cut_off_label(link: Name, name: Name) -> Bool {
  number = link.numbers.last() else return false
  if not link.key.ends_with(number) { return false }
  rest = name.rest_after(link.key) else return false
  rest[..rest.find('.') else rest.size].any(c => unicode.is_letter(c))
}
