// Finds the files that resemble a link, among those that the caller may read.
part privacy/search

import ./access { Audience, may_read }
import ./leads
import ./likeness { is_spelled_like }
import ./matching { follow, has_close, has_exact, is_sound }
import ./names { Name }
import ./nearby
import ./reading_choice { best_reading }
import ./readings { Readings }
import ./state { State }
import ./verdict { Match }

// A link that's four times as long as any address, even once it's repaired, resembles none.
const max_link_bytes = 1_024

// The repaired link, and the files that resemble it. Both are empty if it's too long.
pub data Findings { link: Name, matches: List<Match> }

// The address is this reading of the link, or is one that the caller could see and is spelled like
// it.
spec fn is_alike(state: State, clearance: Audience, reading: Name, address: Str) -> Bool {
  address == reading.text
    or (state.could_see(clearance, address)
      and nearby.is_indexable(address)
      and is_spelled_like(reading, Name(address)))
}

// Some stored file that may be read, and that's withdrawn or live as asked, has such an address.
pub spec fn is_stored(
  state: State,
  clearance: Audience,
  reading: Name,
  is_withdrawn: Bool,
) -> Bool {
  any address: Text {
    state.file_at(address) is some(file)
      and is_alike(state, clearance, reading, address)
      and may_read(clearance, file.audience)
      and is_withdrawn == (file.withdrawal is not none)
  }
}

// Nothing was found that shouldn't be.
pub spec fn Findings.are_sound(
  self,
  state: State,
  clearance: Audience,
  readings: Readings,
) -> Bool {
  every found in @matches {
    // It names an address that the caller could see, or else one that they sent whole.
    is_known =
      state.could_see(clearance, found.target.text) or readings.texts.has(found.target.text)

    // A live file only matches once the link is repaired if it has the link's numbers.
    is_live_and_whole = found.likeness is :repaired and not found.is_withdrawn
    is_sound(state, clearance, found)
      and (if state.is_consistent() { is_known })
      and if is_live_and_whole { found.target.numbers == @link.numbers }
  }
}

// No reading is spelled like a withdrawn file that may be read. A name that the caller could never
// see only counts if it's whole.
pub spec fn is_like_no_withdrawn(state: State, clearance: Audience, readings: Readings) -> Bool {
  every reading in readings.texts {
    if reading.size <= 1_024 and Name(reading) returns name {
      not is_stored(state, clearance, name, is_withdrawn: true)
    }
  }
}

pub fn find(state: State, clearance: Audience, readings: Readings) -> Findings {
  spec repaired = best_reading(state, clearance, readings)
  claim result.are_sound(state, clearance, readings)
  claim if repaired.size <= 1_024 {
    result.link == Name(repaired) and has_exact(state, clearance, result.link, result.matches)
  } else {
    result.matches.is_empty()
  }

  // If live files are spelled like the repaired link, one of them is found. So is a withdrawn one.
  claim if state.is_consistent() and repaired.size <= 1_024 {
    every is_withdrawn: Bool {
      if is_stored(state, clearance, result.link, is_withdrawn) {
        has_close(result.matches, is_withdrawn)
      }
    }
  }

  // For withdrawn files, that holds of every reading.
  claim if state.is_consistent() and repaired.size <= 1_024 {
    has_close(result.matches, true) or is_like_no_withdrawn(state, clearance, readings)
  }

  // It reads nothing else that's stored, which src/privacy/search.stet relies on.
  claim if repaired.size <= 1_024 {
    result.matches == follow(
      state,
      clearance,
      result.link,
      leads.all(
        state.addresses,
        state.corrections,
        clearance,
        result.link,
        other_readings(readings, repaired),
      ),
    )
  } else {
    result.link == Name("")
  }

  reading = best_reading(state, clearance, readings)
  if reading.size > max_link_bytes { return Findings { link: Name(""), matches: [] } }

  link = Name(reading)
  others = other_readings(readings, reading)
  all = leads.all(state.addresses, state.corrections, clearance, link, others)
  matches = follow(state, clearance, link, all)

  // A whole address counts on any shelf, and one that's only spelled alike on those that are
  // walked.
  prove every other in others {
    if state.seen_at(clearance, other) is some((_, file)) and file.withdrawal is not none {
      has_close(matches, true)
    }
  }

  prove every other in others {
    every address: Text {
      if state.is_consistent()
          and Name(other) returns name
          and state.searched_at(clearance, address) is some((_, file))
          and file.withdrawal is not none
          and nearby.is_indexable(address)
          and is_spelled_like(name, Name(address)) {
        has_close(matches, true)
      }
    }
  }

  Findings { matches, link }
}

// Returns the readings besides the repaired link. Only withdrawn files are looked for under these.
pub fn other_readings(readings: Readings, best: Str) -> List<Text> {
  readings.texts.filter(other => other != best and other.size <= max_link_bytes)
}

// Returns the withdrawn files that have the link's file name and numbers, in any folder. `find`
// only has the namesakes that share the most folders with the link.
pub fn withdrawn_namesakes(state: State, clearance: Audience, link: Name) -> List<Match> {
  claim every found in result {
    is_sound(state, clearance, found) and found.likeness is :moved
  }

  claim if state.is_consistent() {
    every found in result { state.could_see(clearance, found.target.text) }
  }

  follow(state, clearance, link, leads.withdrawn_namesakes(state.addresses, clearance, link))
}
