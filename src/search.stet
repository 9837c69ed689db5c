// Finds the files that resemble a link, among those that the caller may read.
part privacy/search

import ./access { Audience, may_read }
import ./leads
import ./likeness { is_spelled_like }
import ./matching { follow, has_close, has_exact, is_sound }
import ./names { Name }
import ./nearby
import ./reading_choice { best_reading }
import ./readings { Readings }
import ./state { State }
import ./verdict { Match }

// A link that's four times as long as any address, even once it's repaired, resembles none.
const max_link_bytes = 1_024

// The link without its damage, and the files that resemble that.
pub data Findings { link: Name, matches: List<Match> }

// The address is this reading of the link, or is one that the caller could see and is spelled like
// it.
spec fn is_alike(state: State, clearance: Audience, reading: Name, address: Str) -> Bool {
  address == reading.text
    or (state.could_see(clearance, address)
      and nearby.is_indexable(address)
      and is_spelled_like(reading, Name(address)))
}

// Some stored file that may be read, and that's withdrawn or live as asked, has such an address.
pub spec fn is_stored(
  state: State,
  clearance: Audience,
  reading: Name,
  is_withdrawn: Bool,
) -> Bool {
  any address: Text {
    state.file_at(address) is some(file)
      and is_alike(state, clearance, reading, address)
      and may_read(clearance, file.audience)
      and is_withdrawn == (file.withdrawal is not none)
  }
}

pub fn find(state: State, clearance: Audience, readings: Readings) -> Findings {
  spec repaired = best_reading(state, clearance, readings)
  claim every found in result.matches { is_sound(state, clearance, found) }

  // A match names an address that the caller could see, or else one that they sent whole.
  claim if state.is_consistent() {
    every found in result.matches {
      state.could_see(clearance, found.target.text) or readings.texts.has(found.target.text)
    }
  }

  claim if repaired.size <= 1_024 {
    result.link == Name(repaired) and has_exact(state, clearance, result.link, result.matches)
  } else {
    result.matches.is_empty()
  }

  // A live file only matches once the link is repaired if it has the link's numbers.
  claim every found in result.matches {
    if found.likeness is :repaired and not found.is_withdrawn {
      found.target.numbers == result.link.numbers
    }
  }

  // If live files are spelled like the repaired link, one of them is found. So is a withdrawn one.
  claim if state.is_consistent() and repaired.size <= 1_024 {
    every is_withdrawn: Bool {
      if is_stored(state, clearance, result.link, is_withdrawn) {
        has_close(result.matches, is_withdrawn)
      }
    }
  }

  // For withdrawn files, that holds of every reading.
  claim if state.is_consistent() and repaired.size <= 1_024 {
    every reading in readings.texts {
      if reading.size <= 1_024
          and Name(reading) returns name
          and is_stored(state, clearance, name, true) {
        has_close(result.matches, true)
      }
    }
  }

  // It reads nothing else that's stored, which src/privacy/search.stet relies on.
  claim if repaired.size <= 1_024 {
    result.matches == follow(
      state,
      clearance,
      result.link,
      leads.all(
        state.addresses,
        state.corrections,
        clearance,
        result.link,
        other_readings(readings, repaired),
      ),
    )
  } else {
    result.link == Name("")
  }

  reading = best_reading(state, clearance, readings)
  if reading.size > max_link_bytes { return Findings { link: Name(""), matches: [] } }

  link = Name(reading)
  others = other_readings(readings, reading)
  all = leads.all(state.addresses, state.corrections, clearance, link, others)
  matches = follow(state, clearance, link, all)

  // A whole address counts on any shelf, and one that's only spelled alike on those that are
  // walked.
  prove every other in others {
    if state.seen_at(clearance, other) is some((_, file)) and file.withdrawal is not none {
      has_close(matches, true)
    }
  }

  prove every other in others {
    every address: Text {
      if state.is_consistent()
          and Name(other) returns name
          and state.searched_at(clearance, address) is some((_, file))
          and file.withdrawal is not none
          and nearby.is_indexable(address)
          and is_spelled_like(name, Name(address)) {
        has_close(matches, true)
      }
    }
  }

  Findings { matches, link }
}

// Returns the readings besides the repaired link. Only withdrawn files are looked for under these.
pub fn other_readings(readings: Readings, best: Str) -> List<Text> {
  readings.texts.filter(other => other != best and other.size <= max_link_bytes)
}

// Returns the withdrawn files that have the link's file name and numbers, in any folder. `find`
// only has the namesakes that share the most folders with the link.
pub fn withdrawn_namesakes(state: State, clearance: Audience, link: Name) -> List<Match> {
  follow(state, clearance, link, leads.withdrawn_namesakes(state.addresses, clearance, link))
}
