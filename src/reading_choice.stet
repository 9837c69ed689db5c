// Chooses the one reading of a link that the search starts from, which is called the repaired link.
part privacy/reading_choice

import ./access { Audience }
import ./address { max_address_bytes }
import ./leads
import ./likeness { is_spelled_like }
import ./names { Name }
import ./nearby
import ./readings { Readings }
import ./state { State }

// Returns the least repaired reading that's the address of a file that may be read. Failing that,
// it's the most repaired one that's spelled like such an address, or else just the most repaired.
pub fn best_reading(state: State, clearance: Audience, readings: Readings) -> Text {
  claim readings.texts.has(result)

  if readings.texts.size == 1 { return readings.sent }
  first_address(state, clearance, readings.least_repaired_first())
    else first_resembling(state, clearance, readings.most_repaired_first())
    else readings.fully_repaired
}

fn first_address(state: State, clearance: Audience, ranked: [Text]) -> Text? {
  ranked[try ranked.find_where(reading => state.readable_at(clearance, reading) is not none)]
}

fn first_resembling(state: State, clearance: Audience, ranked: [Text]) -> Text? {
  ranked[try ranked.find_where(reading => resembles_address(state, clearance, reading))]
}

fn resembles_address(state: State, clearance: Audience, reading: Str) -> Bool {
  // No hidden file or name makes a difference.
  claim if state.is_consistent() and reading.size <= max_address_bytes {
    result == any address: Text {
      state.searched_at(clearance, address) is not none
        and nearby.is_indexable(address)
        and is_spelled_like(Name(reading), Name(address))
    }
  }

  claim if result { reading.size <= max_address_bytes }

  if reading.size > max_address_bytes { return false }
  name = Name(reading)
  leads.shelves_for(clearance).any(shelf => nearby.finds_alike(state.addresses, shelf, name))
}
