// Rescues a link that's a whole address followed by the next words of its sentence.
import unicode
import ./access { Audience }
import ./address { file_name, max_address_bytes }
import ./damage
import ./search
import ./state { State }
import ./verdict { Match }

// Returns the file whose address the link begins with, which may be withdrawn. `choices` are what
// the link is offered otherwise.
pub fn clear_match(state: State, clearance: Audience, sent: Str, choices: [Match]) -> Match? {
  address = try longest_address(state, clearance, fronts(sent))
  chosen = try search.exact_match(state, clearance, address)
  if choices.any(it => it.attachment_id != chosen.attachment_id) { return none }
  chosen
}

fn longest_address(state: State, clearance: Audience, candidates: [Text]) -> Text? {
  candidates.filter(it => state.readable_at(clearance, it) is not none).max_by(it => it.size)
}

// Returns all that stands in front of run-on text, in any reading of the link.
pub fn fronts(sent: Str) -> List<Text> {
  search.least_repaired_first(damage.readings(sent)).flat_map(reading => fronts_of(reading))
}

fn fronts_of(reading: Str) -> List<Text> {
  var found = List<Text>()
  for end in 1..min(reading.size, max_address_bytes + 1) {
    front = reading.slice(0, end) else continue
    if is_run_on(front, reading[end..]) { found.push(front) }
  }

  found
}

fn is_run_on(front: Str, rest: Str) -> Bool {
  if begins_next_words(rest) {
    extension(front) is not none
  } else {
    repeats_extension(front, rest)
  }
}

fn begins_next_words(rest: Str) -> Bool {
  word = rest.trim_prefix(".")
  rest.get(0) is some(' ' | ',' | ';' | ')')
    or (word.get(0) is some('A'..='Z') and word.get(1) is some('a'..='z'))
}

fn repeats_extension(front: Str, rest: Str) -> Bool {
  rest.strip_prefix(".") is some(again) and extension(front) == some(again)
}

fn extension(address: Str) -> Str? {
  ending = try file_name(address).cut_last('.').1
  if ending.chars.any(c => unicode.is_letter(c)) { ending } else { none }
}
