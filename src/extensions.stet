// Tells an extension from the other things that follow a dot, such as a part of a version. Nothing
// can always do that, and each of five rules is hurt by a different mistake. So each asks its own
// question, and they're meant to disagree. src/extensions.tests checks this table.
//
//                 of_address  is_in_text  surely_ends  may_be  looks_whole
//  setup.pdf      yes         yes         yes          yes     yes
//  отчёт.док      yes         yes         -            yes     yes
//  kit.7z         yes         -           -            yes     yes
//  tool-4.0-beta  yes         -           -            yes     -
//  No. 5 pump     yes         -           -            -       yes
//  disk.001       -           -           -            -       yes
//  setup-2.1      -           -           -            -       -
import unicode
import ./address { file_name }
import ./names { Name }

// Returns the extension that lets run-on text follow this address. The address has to be a stored
// one anyway, so any letter will do. With none, as in "disk.001", it ends in a number that the text
// might carry on.
pub fn of_address(address: Str) -> Str? {
  ending = try last_ending(address)
  if has_letter(ending) { ending } else { none }
}

// Returns whether run-on text may be the rest of a file name, as " giude.pdf for details" may. The
// text's first character doesn't count, since it may be a sentence's full stop. Nor does ".7z" have
// to, since a number in the text stops the rescue anyway.
pub fn is_in_text(text: Str) -> Bool {
  chars = text.char_list()
  for at in 2..chars.size {
    if chars[at - 1] == '.' and unicode.is_letter(chars[at]) { return true }
  }

  false
}

// Returns whether the name has surely ended, so that any tail can be dropped. A wrong yes would
// lose a version, so this is the strictest. An ending that begins with a digit may be part of a
// version, as in "fw-1.0b". One in another alphabet may be just the name's next word, as in
// "рис.один".
pub fn surely_ends(link: Str) -> Bool {
  last_ending(link)?.get(0) is some(byte) and byte.is_letter()
}

// Returns whether an ending that follows a number in a tail may be an extension, so that the tail
// is kept. A wrong no would lose a version, so this is lenient. It only rules out what's plainly
// more of a parameter or a sentence, as after the dots of "&v=2.1" and "&v=2. Thanks".
pub fn may_be(ending: Str) -> Bool {
  first = ending.char_list().first() else return false
  unicode.is_letter(first) or (first.is_digit() and has_letter(ending))
}

// Returns whether the link looks like a whole file name, and not one that was cut off. What counts
// is that the ending isn't just the last part of a version. So it has to begin a word, as the 1 of
// "setup-2.1" doesn't, or else be only letters and digits, as the 7z of "setup-2.7z" is.
pub fn looks_whole(link: Name) -> Bool {
  words = Name(last_ending(link.text) else return false).words
  match words {
    [] => false
    [word] if has_letter(word) and word.chars.all(c => c.is_digit() or unicode.is_letter(c)) => true
    else => link.words.ends_with(words)
  }
}

// Returns what follows the last dot of the file name.
fn last_ending(path: Str) -> Str? { file_name(path).cut_last('.').1 }

fn has_letter(text: Str) -> Bool { text.chars.any(c => unicode.is_letter(c)) }
