// Turns the addresses that the indexes found into matches, for the files that the caller may read.
part privacy/matching

import ./access { Audience, may_read }
import ./leads { Lead }
import ./listings { Shelf }
import ./names { Name }
import ./revisions
import ./state { State }
import ./verdict { Match }

// This clearance may read that attachment, and the address is one of its own.
pub spec fn is_readable_as(state: State, clearance: Audience, id: Str, address: Str) -> Bool {
  attachment = state.attachments.row(id) else return false
  is_own = address == attachment.address or state.id_at(address) == some(id)
  may_read(clearance, attachment.audience) and is_own
}

// The match gives nothing away, and says truly whether its file is withdrawn.
pub spec fn is_sound(state: State, clearance: Audience, found: Match) -> Bool {
  is_readable_as(state, clearance, found.attachment_id, found.target.text)
    and found.is_withdrawn == (state.attachments.row(found.attachment_id)?.withdrawal is not none)
}

// Some match is a file that's live, or withdrawn, and that shares more than its file name.
pub spec fn has_close(matches: [Match], is_withdrawn: Bool) -> Bool {
  any found in matches {
    found.is_withdrawn == is_withdrawn and found.likeness is not :moved
  }
}

// If the link is the address of a file that may be read, that file is a match that nothing
// outranks.
pub spec fn has_exact(state: State, clearance: Audience, link: Name, matches: [Match]) -> Bool {
  file = state.file_at(link.text) else return true
  not may_read(clearance, file.audience) or any found in matches { is_exact(state, link, found) }
}

spec fn is_exact(state: State, link: Name, found: Match) -> Bool {
  state.id_at(link.text) == some(found.attachment_id)
    and found.likeness is :repaired
    and found.is_convincing
    and found.target.numbers == link.numbers
}

// The match is of this very address, and leads to it or to its file's current one.
pub spec fn is_just(state: State, address: Str, found: Match) -> Bool {
  found.address == address
    and state.id_at(address) == some(found.attachment_id)
    and found.likeness is :repaired
    and found.target.numbers == names.numbers_of(address)
    and (found.target.text == address or state.file_at(address)?.address == some(found.target.text))
}

// Returns a match for each lead that counts for this caller.
pub fn follow(state: State, clearance: Audience, link: Name, all: [Lead]) -> List<Match> {
  claim every found in result { is_sound(state, clearance, found) }
  claim if any lead in all { leads.is_exact(lead, link) } {
    has_exact(state, clearance, link, result)
  }

  claim if state.is_consistent() {
    every found in result {
      state.could_see(clearance, found.target.text)
        or any lead in all { leads.is_whole(lead, found.target.text) }
    }
  }

  claim every lead in all {
    if lead.likeness is :repaired
        and state.seen_at(clearance, lead.name.text) is some((_, file))
        and (file.withdrawal is not none or not lead.is_doubt) {
      has_close(result, file.withdrawal is not none)
    }
  }

  claim if leads.are_doubts_or_exact(all, link) {
    every found in result {
      if found.likeness is :repaired and not found.is_withdrawn {
        found.target.numbers == link.numbers
      }
    }
  }

  claim every shelf: Shelf {
    if state.is_consistent()
        and may_read(clearance, shelf.audience)
        and leads.covers(all, state.addresses, shelf) {
      has_close(result, shelf.is_withdrawn)
    }
  }

  all.filter_map(lead => match_for(state, clearance, link, lead))
}

// Returns the file that has or had just this address, if it may be read.
pub fn exact_match(state: State, clearance: Audience, address: Str) -> Match? {
  claim if result is some(made) {
    is_sound(state, clearance, made) and is_just(state, address, made)
  }

  name = Name(address)
  match_for(state, clearance, name, Lead { name, likeness: :repaired, is_convincing: true })
}

// This asks the rows themselves who may see what, so a mistake in an index can't reveal anything.
fn match_for(state: State, clearance: Audience, link: Name, lead: Lead) -> Match? {
  claim if result is some(made) {
    is_sound(state, clearance, made)
      and made.likeness == lead.likeness
      and made.is_withdrawn == (state.file_at(lead.name.text)?.withdrawal is not none)
  }

  claim if result is some(made) and state.is_consistent() {
    state.could_see(clearance, made.target.text) or leads.is_whole(lead, made.target.text)
  }

  claim if result is some(made) and leads.is_exact(lead, link) { is_exact(state, link, made) }
  claim if result is some(made) and leads.is_whole(lead, link.text) {
    is_just(state, link.text, made)
  }

  claim (result is not none)
    == (state.file_at(lead.name.text) is some(file)
      and may_read(clearance, file.audience)
      and (state.could_see(clearance, lead.name.text) or lead.likeness is :repaired)
      and (file.withdrawal is not none or not lead.is_doubt))

  Lead { name, likeness: found, is_convincing, loses_revision_letter, is_doubt } = lead
  (attachment_id, attachment) = try state.readable_at(clearance, name.text)

  // A name that the caller could never see only counts if they sent the whole of it.
  if found is not :repaired and not state.is_known_to(clearance, name.text) { return none }

  is_withdrawn = attachment.withdrawal is not none
  if is_doubt and not is_withdrawn { return none }

  // A writer may rename a file to another version, but a guess may not. It then stops at the former
  // address, and the writer's own redirect does the rest.
  current = Name(attachment.address)
  is_same_version = name.numbers == link.numbers and current.numbers == link.numbers
  target = if is_same_version { current } else { name }

  // A link may be the start of a former address, and also of a current one that has a label.
  loses_label = found is :cut_off and revisions.has_cut_off_label(link, current)
  Match {
    attachment_id,
    address: name.text,
    target,
    likeness: found,
    is_convincing: is_convincing and not loses_label,
    loses_revision_letter,
    is_withdrawn,
  }
}
