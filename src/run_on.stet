// Rescues a link that's a whole address followed by the next words of its sentence.
part privacy/run_on

import ./access { Audience }
import ./address { max_address_bytes }
import ./extensions
import ./leads
import ./likeness { is_spelled_like }
import ./matching
import ./names { Name, numbers_of }
import ./nearby
import ./readings { Readings }
import ./revisions
import ./search { Findings }
import ./state { State }
import ./verdict { Match }

// Some reading of the link is this address and then text that has no number, or its extension
// again.
pub spec fn has_no_other_number(readings: Readings, address: Str) -> Bool {
  any reading in readings.texts {
    reading.strip_prefix(address) is some(text)
      and (numbers_of(text).is_empty()
        or (text.strip_prefix(".") is some(again)
          and extensions.of_address(address) == some(again)))
  }
}

// No reading of the link begins with a longer address that may be read, whatever follows that.
pub spec fn is_longest(state: State, clearance: Audience, readings: Readings, front: Str) -> Bool {
  every reading in readings.texts {
    every address: Text {
      if reading.starts_with(address)
          and address.size <= 255
          and state.seen_at(clearance, address) is not none {
        address.size <= front.size
      }
    }
  }
}

// Returns the file whose address the link begins with, which may be withdrawn. `findings` are what
// the search made of the whole link.
pub fn clear_match(
  state: State,
  clearance: Audience,
  readings: Readings,
  findings: Findings,
) -> Match? {
  // It's the longest address in front of run-on text, of a file that the caller may read.
  claim if result is some(chosen) {
    matching.is_sound(state, clearance, chosen)
      and matching.is_just(state, chosen.address, chosen)
      and fronts(readings).has(chosen.address)
      and every front in fronts(readings) {
        if state.seen_at(clearance, front) is not none { front.size <= chosen.address.size }
      }
  }

  claim if result is some(chosen) { has_no_other_number(readings, chosen.address) }
  claim if result is some(chosen) { is_longest(state, clearance, readings, chosen.address) }

  // No other file would have been offered.
  claim if result is some(chosen) {
    every other in findings.matches {
      if verdict.is_same_version(findings.link, other) {
        other.attachment_id == chosen.attachment_id
      }
    }
  }

  // A redirect passes no withdrawn file that was found, or that fits another reading.
  claim if result is some(chosen) and not chosen.is_withdrawn {
    verdict.has_free_way(chosen.attachment_id, findings.matches)
      and every front in fronts(readings) {
        if state.seen_at(clearance, front)?.1.withdrawal is not none {
          chosen.address.starts_with(front)
        }
      }
  }

  Findings { link, matches } = findings
  candidates = fronts(readings)
  address = try longest_address(state, clearance, candidates)
  chosen = try matching.exact_match(state, clearance, address)
  if verdict.offers_another(link, matches, chosen.attachment_id) { return none }

  text = text_after(address, readings)
  if has_number(address, text) or extensions.is_in_text(text) { return none }
  if begins_with_longer(state, clearance, readings, address) { return none }
  if matches.any(it => has_revision_after(address, it.address)) { return none }
  if chosen.is_withdrawn { return chosen }

  may_mean_withdrawn = verdict.has_withdrawn_rival(chosen.attachment_id, matches)
    or has_withdrawn_twin(state, clearance, address, candidates)
    or runs_into_withdrawn(state, clearance, address, text)
  if may_mean_withdrawn { none } else { chosen }
}

fn longest_address(state: State, clearance: Audience, candidates: [Text]) -> Text? {
  candidates.filter(it => state.readable_at(clearance, it) is not none).max_by(it => it.size)
}

// Returns the run-on text with the most damage undone, so that the 20 of a %20 isn't a number.
fn text_after(address: Str, readings: Readings) -> Text {
  claim any reading in readings.texts {
    reading.strip_prefix(address) is some(text) and text == result
  }

  texts =
    readings.texts.filter_map(it => it.strip_prefix(address)).filter(it => is_run_on(address, it))
  texts.min_by(it => it.size) else panic("the address was found in front of one")
}

// Any number may be a version, as in "kit.zip, version 2". That of "song.mp3.mp3" is the address's.
fn has_number(address: Str, text: Str) -> Bool {
  not repeats_extension(address, text) and not numbers_of(text).is_empty()
}

// What follows the longer address needn't be run-on text, as in "node.js guidethanks".
fn begins_with_longer(state: State, clearance: Audience, readings: Readings, address: Str) -> Bool {
  claim result == not is_longest(state, clearance, readings, address)

  longer_starts(readings, address).any(it => state.readable_at(clearance, it) is not none)
}

// Returns each start of any reading that's longer than this front, and could be an address.
pub fn longer_starts(readings: Readings, front: Str) -> List<Text> {
  readings.texts.flat_map(reading => starts_past(reading, front.size))
}

fn starts_past(reading: Str, size: Size) -> List<Text> {
  claim every start: Text {
    result.has(start) == (reading.starts_with(start) and size < start.size <= max_address_bytes)
  }

  var found = List<Text>()
  for end in size + 1..min(reading.size, max_address_bytes) + 1 {
    invariant every start: Text {
      found.has(start) == (reading.starts_with(start) and size < start.size < end)
    }

    prove every start: Text {
      if reading.starts_with(start) and start.size == end {
        reading.slice(0, end) == some(start[..])
      }
    } by {
      utf8_match(reading.bytes, start.bytes, 0)
    }

    found.push(reading.slice(0, end) else continue)
  }

  found
}

// A link that resembles the longer address may have been meant for another revision of that.
fn has_revision_after(address: Str, longer: Str) -> Bool {
  revisions.has_cut_off_letter(Name(address), Name(longer))
    or (longer.strip_prefix(address) is some(rest) and likeness.has_capital_numeral(rest))
}

// Another reading of the link may fit too, as "a b.pdf" does wherever "a%20b.pdf" fits.
fn has_withdrawn_twin(state: State, clearance: Audience, address: Str, candidates: [Text]) -> Bool {
  candidates.any(it => {
    state.readable_at(clearance, it)?.1.withdrawal is not none and not address.starts_with(it)
  })
}

// Some of the text may belong to a longer name, as in "node.js Setup Guide.pdf for details".
fn runs_into_withdrawn(state: State, clearance: Audience, address: Str, text: Str) -> Bool {
  key = Name(address).key
  fronts_of("{address}{text}").any(front => {
    name = Name(front)
    name.key.size > key.size and resembles_withdrawn(state, clearance, name)
  })
}

// Returns whether a withdrawn file that may be read has an address that's spelled like this name.
fn resembles_withdrawn(state: State, clearance: Audience, name: Name) -> Bool {
  claim if state.is_consistent() {
    result == any address: Text {
      state.searched_at(clearance, address)?.1.withdrawal is not none
        and nearby.is_indexable(address)
        and is_spelled_like(name, Name(address))
    }
  }

  leads.withdrawn_shelves(clearance).any(shelf => nearby.finds_alike(state.addresses, shelf, name))
}

// Returns all that stands in front of run-on text, in any reading of the link.
pub fn fronts(readings: Readings) -> List<Text> {
  readings.least_repaired_first().flat_map(reading => fronts_of(reading))
}

fn fronts_of(reading: Str) -> List<Text> {
  var found = List<Text>()
  for end in 1..min(reading.size, max_address_bytes + 1) {
    front = reading.slice(0, end) else continue
    if is_run_on(front, reading[end..]) { found.push(front) }
  }

  found
}

fn is_run_on(front: Str, rest: Str) -> Bool {
  if begins_next_words(rest) {
    extensions.of_address(front) is not none
  } else {
    repeats_extension(front, rest)
  }
}

fn begins_next_words(rest: Str) -> Bool {
  word = rest.trim_prefix(".")
  rest.get(0) is some(' ' | ',' | ';' | ')')
    or rest.starts_with(". ")
    or (word.get(0) is some('A'..='Z') and word.get(1) is some('a'..='z'))
}

fn repeats_extension(front: Str, rest: Str) -> Bool {
  rest.strip_prefix(".") is some(again) and extensions.of_address(front) == some(again)
}
