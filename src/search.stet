// Finds the files that resemble a link, among those that the caller may read.
part privacy/search

import ./access { Audience, may_read }
import ./corrections { Rewrite }
import ./leads { Lead }
import ./likeness { is_spelled_like }
import ./listings { Shelf }
import ./names { Name }
import ./nearby
import ./reading_choice { best_reading }
import ./readings { Readings }
import ./revisions
import ./state { State }
import ./verdict { Match }

// A link that's four times as long as any address, even once it's repaired, resembles none.
const max_link_bytes = 1_024

// The link without its damage, and the files that resemble that.
pub data Findings { link: Name, matches: List<Match> }

// This clearance may read that attachment, and the address is one of its own.
pub spec fn is_readable_as(state: State, clearance: Audience, id: Str, address: Str) -> Bool {
  attachment = state.attachments.row(id) else return false
  is_own = address == attachment.address or state.id_at(address) == some(id)
  may_read(clearance, attachment.audience) and is_own
}

// The match gives nothing away, and says truly whether its file is withdrawn.
pub spec fn is_sound(state: State, clearance: Audience, found: Match) -> Bool {
  is_readable_as(state, clearance, found.attachment_id, found.target.text)
    and found.is_withdrawn == (state.attachments.row(found.attachment_id)?.withdrawal is not none)
}

// Some match is a file that's live, or withdrawn, and that shares more than its file name.
pub spec fn has_close(matches: [Match], is_withdrawn: Bool) -> Bool {
  any found in matches {
    found.is_withdrawn == is_withdrawn and found.likeness is not :moved
  }
}

// The address is this reading of the link, or is one that the caller could see and is spelled like
// it.
spec fn is_alike(state: State, clearance: Audience, reading: Name, address: Str) -> Bool {
  address == reading.text
    or (state.could_see(clearance, address)
      and nearby.is_indexable(address)
      and is_spelled_like(reading, Name(address)))
}

// Some stored file that may be read, and that's withdrawn or live as asked, has such an address.
pub spec fn is_stored(
  state: State,
  clearance: Audience,
  reading: Name,
  is_withdrawn: Bool,
) -> Bool {
  any address: Text {
    state.file_at(address) is some(file)
      and is_alike(state, clearance, reading, address)
      and may_read(clearance, file.audience)
      and is_withdrawn == (file.withdrawal is not none)
  }
}

// If the link is the address of a file that may be read, that file is a match that nothing
// outranks.
pub spec fn has_exact(state: State, clearance: Audience, link: Name, matches: [Match]) -> Bool {
  file = state.file_at(link.text) else return true
  not may_read(clearance, file.audience) or any found in matches { is_exact(state, link, found) }
}

spec fn is_exact(state: State, link: Name, found: Match) -> Bool {
  state.id_at(link.text) == some(found.attachment_id)
    and found.likeness is :repaired
    and found.is_convincing
    and found.target.numbers == link.numbers
}

pub fn find(state: State, clearance: Audience, readings: Readings) -> Findings {
  spec repaired = best_reading(state, clearance, readings)
  claim every found in result.matches { is_sound(state, clearance, found) }

  // A match names an address that the caller could see, or else one that they sent whole.
  claim if state.is_consistent() {
    every found in result.matches {
      state.could_see(clearance, found.target.text) or readings.texts.has(found.target.text)
    }
  }

  claim if repaired.size <= 1_024 {
    result.link == Name(repaired) and has_exact(state, clearance, result.link, result.matches)
  } else {
    result.matches.is_empty()
  }

  // A live file only matches once the link is repaired if it has the link's numbers.
  claim every found in result.matches {
    if found.likeness is :repaired and not found.is_withdrawn {
      found.target.numbers == result.link.numbers
    }
  }

  // If live files are spelled like the repaired link, one of them is found. So is a withdrawn one.
  claim if state.is_consistent() and repaired.size <= 1_024 {
    every is_withdrawn: Bool {
      if is_stored(state, clearance, result.link, is_withdrawn) {
        has_close(result.matches, is_withdrawn)
      }
    }
  }

  // For withdrawn files, that holds of every reading.
  claim if state.is_consistent() and repaired.size <= 1_024 {
    every reading in readings.texts {
      if reading.size <= 1_024
          and Name(reading) returns name
          and is_stored(state, clearance, name, true) {
        has_close(result.matches, true)
      }
    }
  }

  // It reads nothing else that's stored, which src/privacy/search.stet relies on.
  claim if repaired.size <= 1_024 {
    result.matches == matches_from(
      state,
      clearance,
      result.link,
      leads.all(
        state.addresses,
        state.corrections,
        clearance,
        result.link,
        other_readings(readings, repaired),
      ),
    )
  } else {
    result.link == Name("")
  }

  reading = best_reading(state, clearance, readings)
  if reading.size > max_link_bytes { return Findings { link: Name(""), matches: [] } }

  link = Name(reading)
  others = other_readings(readings, reading)
  all = leads.all(state.addresses, state.corrections, clearance, link, others)
  matches = matches_from(state, clearance, link, all)

  // A whole address counts on any shelf, and one that's only spelled alike on those that are
  // walked.
  prove every other in others {
    if state.seen_at(clearance, other) is some((_, file)) and file.withdrawal is not none {
      has_close(matches, true)
    }
  }

  prove every other in others {
    every address: Text {
      if state.is_consistent()
          and Name(other) returns name
          and state.searched_at(clearance, address) is some((_, file))
          and file.withdrawal is not none
          and nearby.is_indexable(address)
          and is_spelled_like(name, Name(address)) {
        has_close(matches, true)
      }
    }
  }

  Findings { matches, link }
}

// The leads only have the namesakes that share the most folders with the link. That's enough for
// its choices, but a typo may not be acted on while any namesake is withdrawn.
fn matches_from(state: State, clearance: Audience, link: Name, all: [Lead]) -> List<Match> {
  claim every is_withdrawn: Bool {
    has_close(result, is_withdrawn) == has_close(follow(state, clearance, link, all), is_withdrawn)
  }

  matches = follow(state, clearance, link, all)
  if verdict.clear_match(link, matches)?.likeness is not some(:one_typo) { return matches }
  namesakes = leads.withdrawn_namesakes(state.addresses, clearance, link)
  matches + follow(state, clearance, link, namesakes)
}

// Returns whether a withdrawn file that may be read has an address that's spelled like this name.
pub fn resembles_withdrawn(state: State, clearance: Audience, name: Name) -> Bool {
  claim if state.is_consistent() {
    result == any address: Text {
      state.searched_at(clearance, address)?.1.withdrawal is not none
        and nearby.is_indexable(address)
        and is_spelled_like(name, Name(address))
    }
  }

  leads.withdrawn_shelves(clearance).any(shelf => nearby.finds_alike(state.addresses, shelf, name))
}

fn other_readings(readings: Readings, best: Str) -> List<Text> {
  readings.texts.filter(other => other != best and other.size <= max_link_bytes)
}

// The match is of this very address, and leads to it or to its file's current one.
pub spec fn is_just(state: State, address: Str, found: Match) -> Bool {
  found.address == address
    and state.id_at(address) == some(found.attachment_id)
    and found.likeness is :repaired
    and found.target.numbers == names.numbers_of(address)
    and (found.target.text == address or state.file_at(address)?.address == some(found.target.text))
}

// Returns the file that has or had just this address, if it may be read.
pub fn exact_match(state: State, clearance: Audience, address: Str) -> Match? {
  claim if result is some(made) {
    is_sound(state, clearance, made) and is_just(state, address, made)
  }

  name = Name(address)
  match_for(state, clearance, name, Lead { name, likeness: :repaired, is_convincing: true })
}

// Returns the files that one correction leads this link to.
pub fn corrected_matches(
  state: State,
  clearance: Audience,
  link: Name,
  rewrite: Rewrite,
) -> List<Match> {
  claim every found in result { is_sound(state, clearance, found) }

  follow(state, clearance, link, leads.corrected(state.addresses, clearance, link, rewrite))
}

// Returns the withdrawn files that each of these corrections leads the link's other readings to.
pub fn corrected_doubts(
  state: State,
  clearance: Audience,
  readings: Readings,
  link: Name,
  rewrites: [Rewrite],
) -> List<List<Match>> {
  others = other_readings(readings, link.text).map(reading => Name(reading))
  rewrites.map(rewrite => {
    all = others.flat_map(
      other => leads.corrected_doubts(state.addresses, clearance, other, rewrite)
    )
    follow(state, clearance, link, all)
  })
}

fn follow(state: State, clearance: Audience, link: Name, all: [Lead]) -> List<Match> {
  claim every found in result { is_sound(state, clearance, found) }
  claim if any lead in all { leads.is_exact(lead, link) } {
    has_exact(state, clearance, link, result)
  }

  claim if state.is_consistent() {
    every found in result {
      state.could_see(clearance, found.target.text)
        or any lead in all { leads.is_whole(lead, found.target.text) }
    }
  }

  claim every lead in all {
    if lead.likeness is :repaired
        and state.seen_at(clearance, lead.name.text) is some((_, file))
        and (file.withdrawal is not none or not lead.is_doubt) {
      has_close(result, file.withdrawal is not none)
    }
  }

  claim if leads.are_doubts_or_exact(all, link) {
    every found in result {
      if found.likeness is :repaired and not found.is_withdrawn {
        found.target.numbers == link.numbers
      }
    }
  }

  claim every shelf: Shelf {
    if state.is_consistent()
        and may_read(clearance, shelf.audience)
        and leads.covers(all, state.addresses, shelf) {
      has_close(result, shelf.is_withdrawn)
    }
  }

  all.filter_map(lead => match_for(state, clearance, link, lead))
}

// This asks the rows themselves who may see what, so a mistake in an index can't reveal anything.
fn match_for(state: State, clearance: Audience, link: Name, lead: Lead) -> Match? {
  claim if result is some(made) {
    is_sound(state, clearance, made)
      and made.likeness == lead.likeness
      and made.is_withdrawn == (state.file_at(lead.name.text)?.withdrawal is not none)
  }

  claim if result is some(made) and state.is_consistent() {
    state.could_see(clearance, made.target.text) or leads.is_whole(lead, made.target.text)
  }

  claim if result is some(made) and leads.is_exact(lead, link) { is_exact(state, link, made) }
  claim if result is some(made) and leads.is_whole(lead, link.text) {
    is_just(state, link.text, made)
  }

  claim (result is not none)
    == (state.file_at(lead.name.text) is some(file)
      and may_read(clearance, file.audience)
      and (state.could_see(clearance, lead.name.text) or lead.likeness is :repaired)
      and (file.withdrawal is not none or not lead.is_doubt))

  Lead { name, likeness: found, is_convincing, loses_revision_letter, is_doubt } = lead
  (attachment_id, attachment) = try state.readable_at(clearance, name.text)

  // A name that the caller could never see only counts if they sent the whole of it.
  if found is not :repaired and not state.is_known_to(clearance, name.text) { return none }

  is_withdrawn = attachment.withdrawal is not none
  if is_doubt and not is_withdrawn { return none }

  // A writer may rename a file to another version, but a guess may not. It then stops at the former
  // address, and the writer's own redirect does the rest.
  current = Name(attachment.address)
  is_same_version = name.numbers == link.numbers and current.numbers == link.numbers
  target = if is_same_version { current } else { name }

  // A link may be the start of a former address, and also of a current one that has a label.
  loses_label = found is :cut_off and revisions.has_cut_off_label(link, current)
  Match {
    attachment_id,
    address: name.text,
    target,
    likeness: found,
    is_convincing: is_convincing and not loses_label,
    loses_revision_letter,
    is_withdrawn,
  }
}
