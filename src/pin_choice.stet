// Decides which pin applies to a link, if any.
import ./access { Audience }
import ./damage
import ./search
import ./state { Attachment, State }
import ./verdict { Match }

// Returns the file that a pin leads this link to, which may be withdrawn. `matches` are what the
// search found for the link.
pub fn pinned_file(state: State, clearance: Audience, sent: Str, matches: [Match]) -> Attachment? {
  if state.addresses.has(sent) { return none }

  // The link as it was sent comes first, even if reading it as Latin-1 has made it longer.
  readings: List<Text> = [sent] + search.least_repaired_first(damage.readings(sent))
  link = try readings.first_where(it => has_usable_pin(state, clearance, it, matches))
  if readings.any(it => is_address_before(state, clearance, it, link)) { return none }
  state.readable_pin(clearance, link)?.1
}

// Returns whether this reading is an address, and takes no more repair than the pinned link.
fn is_address_before(state: State, clearance: Audience, reading: Str, link: Str) -> Bool {
  state.readable_at(clearance, reading) is not none and not is_less_repaired(link, reading)
}

fn has_usable_pin(state: State, clearance: Audience, link: Str, matches: [Match]) -> Bool {
  state.readable_pin(clearance, link) is some((id, _)) and not is_stopped(id, matches)
}

// Returns whether a withdrawn file, other than the pinned one, is close enough to stop a guess.
pub fn is_stopped(pinned_id: Str, matches: [Match]) -> Bool {
  matches.any(it => it.is_withdrawn and it.likeness is not :moved and it.attachment_id != pinned_id)
}

// Not every repair makes a link shorter, as when it turns a backslash around.
fn is_less_repaired(reading: Str, other: Str) -> Bool {
  reading != other
    and (reading.size > other.size or damage.variants(damage.readings(reading)).has(other))
}
