// Finds the files that resemble a link, among those that the caller may read.
import ./access { Audience, may_read }
import ./corrections { Rewrite }
import ./damage
import ./likeness { Likeness }
import ./listings { Shelf }
import ./names { Name }
import ./nearby
import ./state { State }
import ./verdict { Match }

// A link that's four times as long as any address, even once it's repaired, resembles none.
const max_link_bytes = 1_024

// The link without its damage, and the files that resemble that.
pub data Findings { link: Name, matches: List<Match> }

// This clearance may read that attachment, and the address is one of its own.
pub spec fn is_readable_as(state: State, clearance: Audience, id: Str, address: Str) -> Bool {
  attachment = state.attachments.row(id) else return false
  is_listed = state.addresses.row(address) is some(listing) and listing.attachment_id == id
  may_read(clearance, attachment.audience) and (address == attachment.address or is_listed)
}

// The match gives nothing away, and says truly whether its file is withdrawn.
pub spec fn is_sound(state: State, clearance: Audience, found: Match) -> Bool {
  is_readable_as(state, clearance, found.attachment_id, found.target.text)
    and found.is_withdrawn == (state.attachments.row(found.attachment_id)?.withdrawal is not none)
}

pub fn find(state: State, clearance: Audience, sent: Str) -> Findings {
  claim every found in result.matches { is_sound(state, clearance, found) }
  claim result.matches.is_empty()
    or result.link == Name(best_reading(state, clearance, damage.readings(sent)))

  readings = damage.readings(sent)
  reading = best_reading(state, clearance, readings)
  if reading.size > max_link_bytes { return Findings { link: Name(""), matches: [] } }

  link = Name(reading)
  var matches = close_matches(state, clearance, shelves_for(clearance), link)
  for rewrite in corrections.rewrites_for(state.corrections, link.key) {
    matches.append(corrected_matches(state, clearance, link, rewrite))
  }

  for other in readings {
    if other == reading or other.size > max_link_bytes { continue }
    matches.append(doubts(state, clearance, Name(other)))
  }

  Findings { link, matches }
}

// Returns the least repaired reading that's the address of a file that may be read, or else the
// most repaired.
pub fn best_reading(state: State, clearance: Audience, readings: [Text]) -> Text {
  exact = readings.find_where(reading => state.readable_at(clearance, reading) is not none)
  readings[exact else readings.size - 1]
}

fn close_matches(state: State, clearance: Audience, shelves: [Shelf], link: Name) -> List<Match> {
  claim every found in result { is_sound(state, clearance, found) }

  nearby.close_addresses(state.addresses, shelves, link).filter_map(address => {
    name = Name(address)
    match_for(state, clearance, link, name, try likeness.compare(link, name))
  })
}

// Returns the withdrawn files that resemble another reading of the link. What looked like damage
// may be part of an address such as "quick%20start.pdf", and undoing it mustn't lead to a live
// twin.
fn doubts(state: State, clearance: Audience, reading: Name) -> List<Match> {
  claim every found in result { is_sound(state, clearance, found) }

  shelves = shelves_for(clearance).filter(shelf => shelf.is_withdrawn)
  close_matches(state, clearance, shelves, reading)
    .filter(found => found.is_withdrawn)
    .map(found => Match { ..found, is_convincing: false })
}

// Returns the files that one correction leads this link to. No other is applied to the result, so
// corrections can't form a loop.
pub fn corrected_matches(
  state: State,
  clearance: Audience,
  link: Name,
  rewrite: Rewrite,
) -> List<Match> {
  claim every found in result { is_sound(state, clearance, found) }

  key = rewrite.apply(link.key) else return []
  addresses = nearby.with_key(state.addresses, shelves_for(clearance), key)
  addresses.filter_map(address => match_for(state, clearance, link, Name(address), :corrected))
}

// This asks the attachment itself who may read it, so a mistake in an index can't reveal one.
fn match_for(state: State, clearance: Audience, link: Name, name: Name, found: Likeness) -> Match? {
  claim if result is some(made) { is_sound(state, clearance, made) }

  (attachment_id, attachment) = try state.readable_at(clearance, name.text)
  current = Name(attachment.address)

  // A writer may rename a file to another version, but a guess may not. It then stops at the former
  // address, and the writer's own redirect does the rest.
  is_same_version = name.numbers == link.numbers and current.numbers == link.numbers
  Match {
    attachment_id,
    address: name.text,
    target: if is_same_version { current } else { name },
    likeness: found,
    is_convincing: likeness.is_convincing(found, link, name),
    is_withdrawn: attachment.withdrawal is not none,
  }
}

fn shelves_for(clearance: Audience) -> List<Shelf> {
  Audience.all.filter(audience => may_read(clearance, audience)).flat_map(audience => {
    [false, true].map(is_withdrawn => Shelf { audience, is_withdrawn })
  })
}
