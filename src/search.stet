// Finds the files that resemble a link, among those that the caller may read.
import ./access { Audience, may_read }
import ./corrections { Rewrite }
import ./damage
import ./likeness { Likeness, is_spelled_like }
import ./listings { Shelf }
import ./names { Name }
import ./nearby { has_alike }
import ./state { State }
import ./verdict { Match }

// A link that's four times as long as any address, even once it's repaired, resembles none.
const max_link_bytes = 1_024

// The link without its damage, and the files that resemble that.
pub data Findings { link: Name, matches: List<Match> }

// This clearance may read that attachment, and the address is one of its own.
pub spec fn is_readable_as(state: State, clearance: Audience, id: Str, address: Str) -> Bool {
  attachment = state.attachments.row(id) else return false
  is_listed = state.addresses.row(address) is some(listing) and listing.attachment_id == id
  may_read(clearance, attachment.audience) and (address == attachment.address or is_listed)
}

// The match gives nothing away, and says truly whether its file is withdrawn.
pub spec fn is_sound(state: State, clearance: Audience, found: Match) -> Bool {
  is_readable_as(state, clearance, found.attachment_id, found.target.text)
    and found.is_withdrawn == (state.attachments.row(found.attachment_id)?.withdrawal is not none)
}

// Some match is a file that's live, or withdrawn, and that shares more than its file name.
pub spec fn has_close(matches: [Match], is_withdrawn: Bool) -> Bool {
  any found in matches {
    found.is_withdrawn == is_withdrawn and found.likeness is not :moved
  }
}

// The address is this reading of the link, or is spelled like it.
spec fn is_alike(reading: Name, address: Str) -> Bool {
  address == reading.text
    or (nearby.is_indexable(address) and is_spelled_like(reading, Name(address)))
}

// Some stored file that may be read, and that's withdrawn or live as asked, has such an address.
pub spec fn is_stored(
  state: State,
  clearance: Audience,
  reading: Name,
  is_withdrawn: Bool,
) -> Bool {
  any address: Text {
    state.file_at(address) is some(file)
      and is_alike(reading, address)
      and may_read(clearance, file.audience)
      and is_withdrawn == (file.withdrawal is not none)
  }
}

// If the link is the address of a file that may be read, that file is a match that nothing
// outranks.
pub spec fn has_exact(state: State, clearance: Audience, link: Name, matches: [Match]) -> Bool {
  file = state.file_at(link.text) else return true
  not may_read(clearance, file.audience) or any found in matches { is_exact(state, link, found) }
}

spec fn is_exact(state: State, link: Name, found: Match) -> Bool {
  state.id_at(link.text) == some(found.attachment_id)
    and found.likeness is :repaired
    and found.is_convincing
    and found.target.numbers == link.numbers
}

pub fn find(state: State, clearance: Audience, sent: Str) -> Findings {
  spec repaired = best_reading(state, clearance, damage.readings(sent))
  claim every found in result.matches { is_sound(state, clearance, found) }
  claim if repaired.size <= 1_024 {
    result.link == Name(repaired) and has_exact(state, clearance, result.link, result.matches)
  } else {
    result.matches.is_empty()
  }

  // If live files are spelled like the repaired link, one of them is found. So is a withdrawn one.
  claim if state.is_consistent() and repaired.size <= 1_024 {
    every is_withdrawn: Bool {
      if is_stored(state, clearance, result.link, is_withdrawn) {
        has_close(result.matches, is_withdrawn)
      }
    }
  }

  // For withdrawn files, that holds of every reading.
  claim if state.is_consistent() and repaired.size <= 1_024 {
    every reading in damage.readings(sent) {
      if reading.size <= 1_024
          and Name(reading) returns name
          and is_stored(state, clearance, name, true) {
        has_close(result.matches, true)
      }
    }
  }

  readings = damage.readings(sent)
  reading = best_reading(state, clearance, readings)
  if reading.size > max_link_bytes { return Findings { link: Name(""), matches: [] } }

  link = Name(reading)
  var matches = close_matches(state, clearance, shelves_for(clearance), link)
  spec close = matches
  for rewrite in corrections.rewrites_for(state.corrections, link.key) {
    invariant every found in close { matches.has(found) }

    matches.append(corrected_matches(state, clearance, link, rewrite))
  }

  for done, other in readings {
    invariant every found in close { matches.has(found) }
    invariant every earlier in readings[..done] {
      if state.is_consistent()
          and earlier != reading
          and earlier.size <= max_link_bytes
          and Name(earlier) returns name
          and is_stored(state, clearance, name, true) {
        has_close(matches, true)
      }
    }

    if other == reading or other.size > max_link_bytes { continue }
    matches.append(doubts(state, clearance, Name(other)))
  }

  Findings { link, matches }
}

// Returns the least repaired reading that's the address of a file that may be read, or else the
// most repaired.
pub fn best_reading(state: State, clearance: Audience, readings: [Text]) -> Text {
  exact = readings.find_where(reading => state.readable_at(clearance, reading) is not none)
  readings[exact else readings.size - 1]
}

fn close_matches(state: State, clearance: Audience, shelves: [Shelf], link: Name) -> List<Match> {
  claim every found in result { is_sound(state, clearance, found) }
  claim has_exact(state, clearance, link, result)
  claim every is_withdrawn: Bool {
    if state.is_consistent()
        and is_stored(state, clearance, link, is_withdrawn)
        and every audience: Audience {
          if may_read(clearance, audience) { shelves.has(Shelf { audience, is_withdrawn }) }
        } {
      has_close(result, is_withdrawn)
    }
  }

  addresses = nearby.close_addresses(state.addresses, shelves, link)
  matches = addresses.filter_map(address => close_match(state, clearance, link, address))
  prove every address in addresses {
    if state.file_at(address) is some(file)
        and is_alike(link, address)
        and may_read(clearance, file.audience) {
      has_close(matches, file.withdrawal is not none)
    }
  }

  prove every address: Text {
    if state.is_consistent()
        and state.addresses.row(address) is some(listing)
        and is_alike(link, address)
        and shelves.has(listing.shelf)
        and may_read(clearance, listing.shelf.audience) {
      has_close(matches, listing.shelf.is_withdrawn)
    }
  } by {
    spec shelf = state.addresses.row(address)?.shelf
      else Shelf { audience: :public, is_withdrawn: false }
    prove address == link.text or nearby.is_alike(state.addresses, shelf, link, address)
    prove address == link.text or has_alike(state.addresses, shelf, link)
  }

  matches
}

fn close_match(state: State, clearance: Audience, link: Name, address: Str) -> Match? {
  claim if result is some(made) { is_sound(state, clearance, made) }
  claim if address == link.text and result is some(made) { is_exact(state, link, made) }
  claim if state.file_at(address) is some(file)
      and is_alike(link, address)
      and may_read(clearance, file.audience) {
    result is some(made)
      and made.likeness is not :moved
      and made.is_withdrawn == (file.withdrawal is not none)
  }

  name = Name(address)
  match_for(state, clearance, link, name, try likeness.compare(link, name))
}

// Returns the withdrawn files that resemble another reading of the link. What looked like damage
// may be part of an address such as "quick%20start.pdf", and undoing it mustn't lead to a live
// twin.
fn doubts(state: State, clearance: Audience, reading: Name) -> List<Match> {
  claim every found in result { is_sound(state, clearance, found) }
  claim if state.is_consistent() and is_stored(state, clearance, reading, true) {
    has_close(result, true)
  }

  shelves = shelves_for(clearance).filter(shelf => shelf.is_withdrawn)
  close_matches(state, clearance, shelves, reading)
    .filter(found => found.is_withdrawn)
    .map(found => Match { ..found, is_convincing: false })
}

// Returns the files that one correction leads this link to. No other is applied to the result, so
// corrections can't form a loop.
pub fn corrected_matches(
  state: State,
  clearance: Audience,
  link: Name,
  rewrite: Rewrite,
) -> List<Match> {
  claim every found in result { is_sound(state, clearance, found) }

  key = rewrite.apply(link.key) else return []
  addresses = nearby.with_key(state.addresses, shelves_for(clearance), key)
  addresses.filter_map(address => match_for(state, clearance, link, Name(address), :corrected))
}

// This asks the attachment itself who may read it, so a mistake in an index can't reveal one.
fn match_for(state: State, clearance: Audience, link: Name, name: Name, found: Likeness) -> Match? {
  claim if result is some(made) { is_sound(state, clearance, made) }

  (attachment_id, attachment) = try state.readable_at(clearance, name.text)
  current = Name(attachment.address)

  // A writer may rename a file to another version, but a guess may not. It then stops at the former
  // address, and the writer's own redirect does the rest.
  is_same_version = name.numbers == link.numbers and current.numbers == link.numbers
  Match {
    attachment_id,
    address: name.text,
    target: if is_same_version { current } else { name },
    likeness: found,
    is_convincing: likeness.is_convincing(found, link, name),
    is_withdrawn: attachment.withdrawal is not none,
  }
}

fn shelves_for(clearance: Audience) -> List<Shelf> {
  claim every shelf: Shelf { result.has(shelf) == may_read(clearance, shelf.audience) }

  Audience.all.filter(audience => may_read(clearance, audience)).flat_map(audience => {
    [false, true].map(is_withdrawn => Shelf { audience, is_withdrawn })
  })
}
