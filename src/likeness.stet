// How one link resembles one address.
import ./extensions
import ./names { Name }
import ./revisions

// From the strongest to the weakest.
pub type Likeness =
  | repaired   // It's the address, once the link's damage is undone.
  | respelled  // Only case, accents or separators differ.
  | corrected  // One of the editors' prefix corrections leads there. `compare` doesn't know those.
  | misread    // Characters that look alike in print were mixed up.
  | cut_off    // The link is the start of the address.
  | one_typo
  | two_typos
  | moved  // The same file name is in another folder.

pub const max_typos = 2

// In anything shorter, two typos make a different name.
const min_chars_for_two_typos = 10

// In anything shorter, a letter is likely to matter, as in "guide-en" and "guide-es".
const min_letters_for_clear_typo = 5

// The link is the name, or its start, but for case, accents and separators. Or the two look the
// same in print.
pub spec fn is_spelled_like(link: Name, name: Name) -> Bool {
  link.key != "" and (name.key.starts_with(link.key) or name.shape == link.shape)
}

pub fn compare(link: Name, name: Name) -> Likeness? {
  // A choice that's called cut off may have more numbers than the link, so that has to be true.
  claim if result is some(:cut_off) { name.key.starts_with(link.key) }
  claim if is_spelled_like(link, name) {
    result is some(:repaired | :respelled | :misread | :cut_off)
  }

  claim (result is some(:repaired)) == (link.text == name.text)

  if link.text == name.text { return :repaired }
  if link.key == "" { return none }
  if link.key == name.key { return :respelled }
  if link.shape == name.shape { return :misread }
  if name.key.starts_with(link.key) { return :cut_off }
  if link.numbers != name.numbers { return none }

  has_same_file = link.file_key() == name.file_key()
  if has_same_file or link.folder_key() == name.folder_key() {
    if typos_between(link.key, name.key) is some(typos) { return typos }
  }

  if has_same_file { :moved } else { none }
}

pub fn typos_between(link_key: Str, name_key: Str) -> Likeness? {
  // A walk asks this of many keys, so a very long link mustn't be decoded for each. A character has
  // four bytes at most.
  if (link_key.size - name_key.size).abs() > 4 * max_typos { return none }

  (typed, meant) = (link_key.char_list(), name_key.char_list())
  if not is_within(typed, meant, max_typos) { return none }
  if is_within(typed, meant, 1) { return :one_typo }
  if typed.size >= min_chars_for_two_typos { :two_typos } else { none }
}

// A typo is a character that's added, left out or changed, or two neighbors that are swapped.
fn is_within(typed: [Char], meant: [Char], typos: Int) -> Bool {
  var same = 0
  while same < typed.size and same < meant.size and typed[same] == meant[same] { same += 1 }

  (a, b) = (typed[same..], meant[same..])
  if a.is_empty() or b.is_empty() { return a.size + b.size <= typos }
  if typos == 0 { return false }

  is_swap = a.size >= 2 and b.size >= 2 and a[0] == b[1] and a[1] == b[0]

  // allow(may-not-terminate): Each level uses up one of the typos, of which there are two at most.
  is_within(a[1..], b, typos - 1)
    or is_within(a, b[1..], typos - 1)
    or is_within(a[1..], b[1..], typos - 1)
    or (is_swap and is_within(a[2..], b[2..], typos - 1))
}

// Returns whether this likeness is enough to act on, if no other file competes.
pub fn is_convincing(likeness: Likeness, link: Name, name: Name) -> Bool {
  if loses_revision_letter(likeness, link, name) { return false }
  match likeness {
    :repaired | :respelled | :corrected | :misread => true
    :cut_off => keeps_half_of_file_name(link, name)
      and not ends_with_whole_extension(link, name)
      and not ends_inside_numeral(link, name)
      and not revisions.has_cut_off_label(link, name)
    :one_typo => is_slip_in_long_word(link, name) and not changes_numeral(link, name)
    :two_typos | :moved => false
  }
}

pub fn loses_revision_letter(likeness: Likeness, link: Name, name: Name) -> Bool {
  match likeness {
    :misread => revisions.has_misread_letter(link, name)
    :cut_off => revisions.has_cut_off_letter(link, name)
    :one_typo => revisions.has_mistyped_letter(link, name)
    :repaired | :respelled | :corrected => false
    :two_typos | :moved => false  // These are only offered anyway.
  }
}

fn keeps_half_of_file_name(link: Name, name: Name) -> Bool {
  link.folder_key() == name.folder_key() and 2 * link.file_key().size >= name.file_key().size
}

// "setup.zip" is more likely a file of its own than the start of "setup.zip.sig". But "setup.pd" is
// cut off inside a word of "setup.pdf".
fn ends_with_whole_extension(link: Name, name: Name) -> Bool {
  extensions.looks_whole(link) and name.ends_a_word(link.key.size)
}

// A word's last letter often marks a variant, as in "manualB", and in some scripts every character
// is a word.
fn is_slip_in_long_word(link: Name, name: Name) -> Bool {
  if link.words.size != name.words.size { return false }
  for at, meant in name.words {
    typed = link.words[at]
    if typed == meant { continue }
    is_long = meant.size >= min_letters_for_clear_typo and meant.bytes.all(byte => byte.is_letter())
    if not is_long or typed.bytes.last() != meant.bytes.last() { return false }
  }

  true
}

const not_in_numerals = ascii_set_where(c => c is not 'i' | 'v' | 'x')

// A Roman numeral mostly ends its word, as in "markiv". Elsewhere it's only told from the letters
// of "driver" by its capitals or by "ii", as in "MarkIVManual".
fn changes_numeral(link: Name, name: Name) -> Bool {
  is_marked = [link, name].any(it => it.key.contains("ii") or has_capital_numeral(it.text))
  final_numerals(link) != final_numerals(name) or (is_marked and numerals(link) != numerals(name))
}

fn final_numerals(name: Name) -> List<Str> {
  name.words.map(word => word.split_in(not_in_numerals).last() else "")
}

// A lone i is too common to count.
fn numerals(name: Name) -> List<Str> {
  name.key.split_in(not_in_numerals).filter(run => run is not "" | "i")
}

pub fn has_capital_numeral(text: Str) -> Bool {
  for at, byte in text.bytes {
    if byte is 'I' | 'V' | 'X' and text.get(at + 1) is not some('a'..='z') { return true }
  }

  false
}

// "mark-II" is more likely a version of its own than the start of "mark-III".
fn ends_inside_numeral(link: Name, name: Name) -> Bool {
  [link.key.bytes.last(), name.key.get(link.key.size)].all(it => it is some('i' | 'v' | 'x'))
}
