// Lists the addresses that resemble a link. This only sees the listings, and it's for
// src/search.stet to ask each file who may read it.
import ./access { Audience, may_read }
import ./corrections { Corrections, Rewrite }
import ./likeness { Likeness }
import ./listings { Listings, Shelf }
import ./names { Name }
import ./nearby { has_alike }

pub data Lead {
  name: Name,
  likeness: Likeness,
  is_convincing: Bool,
  loses_revision_letter: Bool = false,
  // It resembles another reading of the link, or begins with a corrected one, so it only counts if
  // its file is withdrawn.
  is_doubt: Bool = false,
}

// Some lead is on that shelf, counts there, and shares more than its file name with the link.
pub spec fn covers(leads: [Lead], table: Listings, shelf: Shelf) -> Bool {
  any lead in leads {
    table.row(lead.name.text)?.shelf == some(shelf)
      and lead.likeness is not :moved
      and (shelf.is_withdrawn or not lead.is_doubt)
  }
}

pub spec fn is_exact(lead: Lead, link: Name) -> Bool {
  lead.name.text == link.text
    and lead.likeness is :repaired
    and lead.is_convincing
    and not lead.is_doubt
}

// The lead is this reading of the link, whole.
pub spec fn is_whole(lead: Lead, reading: Str) -> Bool {
  lead.name.text == reading and lead.likeness is :repaired
}

// A lead that's the whole of some other reading than the link is only a doubt.
pub spec fn are_doubts_or_exact(leads: [Lead], link: Name) -> Bool {
  every lead in leads {
    if lead.likeness is :repaired { lead.is_doubt or lead.name.text == link.text }
  }
}

pub fn all(
  table: Listings,
  prefixes: Corrections,
  clearance: Audience,
  link: Name,
  other_readings: [Text],
) -> List<Lead> {
  claim any lead in result { is_exact(lead, link) }
  claim every reading in other_readings {
    any lead in result { is_whole(lead, reading) }
  }

  claim every lead in result {
    if lead.likeness is :repaired {
      lead.name.text == link.text or other_readings.has(lead.name.text)
    }
  }

  claim are_doubts_or_exact(result, link)
  claim every shelf: Shelf {
    if may_read(clearance, shelf.audience) and has_alike(table, shelf, link) {
      covers(result, table, shelf)
    }
  }

  claim every reading in other_readings {
    every shelf: Shelf {
      if shelf.is_withdrawn
          and may_read(clearance, shelf.audience)
          and Name(reading) returns name
          and has_alike(table, shelf, name) {
        covers(result, table, shelf)
      }
    }
  }

  var doubtful = List<Lead>()
  for done, reading in other_readings {
    // Each earlier reading has given a lead that's the whole of it.
    invariant every earlier in other_readings[..done] {
      any lead in doubtful { is_whole(lead, earlier) }
    }

    invariant every lead in doubtful {
      if lead.likeness is :repaired { lead.is_doubt and other_readings.has(lead.name.text) }
    }

    // A withdrawn shelf that has something spelled like an earlier reading has given a doubt.
    invariant every earlier in other_readings[..done] {
      every shelf: Shelf {
        if shelf.is_withdrawn
            and may_read(clearance, shelf.audience)
            and Name(earlier) returns name
            and has_alike(table, shelf, name) {
          covers(doubtful, table, shelf)
        }
      }
    }

    doubtful.append(doubts(table, prefixes, clearance, Name(reading)))
  }

  rewrites = corrections.rewrites_for(prefixes, link.key)
  close(table, shelves_for(clearance), link)
    + rewrites.flat_map(rewrite => corrected(table, clearance, link, rewrite))
    + doubtful
}

fn close(table: Listings, shelves: [Shelf], link: Name) -> List<Lead> {
  claim any lead in result { is_exact(lead, link) }
  claim every lead in result {
    if lead.likeness is :repaired { lead.name.text == link.text }
  }

  claim every shelf in shelves {
    if has_alike(table, shelf, link) { covers(result, table, shelf) }
  }

  nearby.close_addresses(table, shelves, link).filter_map(address => compared(link, address))
}

fn compared(link: Name, address: Str) -> Lead? {
  claim if address == link.text { result is some(lead) and is_exact(lead, link) }
  claim if result is some(lead) and lead.likeness is :repaired { lead.name.text == link.text }
  claim if likeness.is_spelled_like(link, Name(address)) {
    result is some(lead)
      and lead.name.text == address
      and lead.likeness is not :moved
      and not lead.is_doubt
  }

  name = Name(address)
  found = try likeness.compare(link, name)
  Lead {
    likeness: found,
    is_convincing: likeness.is_convincing(found, link, name),
    loses_revision_letter: likeness.loses_revision_letter(found, link, name),
    name,
  }
}

// Returns where one correction leads this link. No other is applied to the result, so corrections
// can't form a loop.
pub fn corrected(table: Listings, clearance: Audience, link: Name, rewrite: Rewrite) -> List<Lead> {
  claim every lead in result { lead.likeness is not :repaired }

  key = rewrite.apply(link.key) else return []
  exact = nearby.with_key(table, shelves_for(clearance), key).map(address => {
    name = Name(address)
    Lead {
      likeness: :corrected,
      is_convincing: likeness.is_convincing(:corrected, link, name),
      name,
    }
  })

  exact + corrected_doubts(table, clearance, link, rewrite)
}

// Looks for withdrawn files that resemble another reading of the link. What looked like damage may
// be part of an address such as "quick%20start.pdf", and undoing it mustn't lead to a live twin.
fn doubts(
  table: Listings,
  prefixes: Corrections,
  clearance: Audience,
  reading: Name,
) -> List<Lead> {
  claim any lead in result { is_whole(lead, reading.text) }
  claim every lead in result {
    if lead.likeness is :repaired { lead.is_doubt and lead.name.text == reading.text }
  }

  claim every shelf: Shelf {
    if shelf.is_withdrawn
        and may_read(clearance, shelf.audience)
        and has_alike(table, shelf, reading) {
      covers(result, table, shelf)
    }
  }

  shelves = withdrawn_shelves(clearance)
  rewrites = corrections.rewrites_for(prefixes, reading.key)
  close(table, shelves, reading).map(lead => Lead { ..lead, is_convincing: false, is_doubt: true })
    + rewrites.flat_map(rewrite => corrected_doubts(table, clearance, reading, rewrite))
}

// Returns the withdrawn files that one correction leads this reading to, even if it was cut off.
pub fn corrected_doubts(
  table: Listings,
  clearance: Audience,
  reading: Name,
  rewrite: Rewrite,
) -> List<Lead> {
  claim every lead in result { lead.likeness is not :repaired }

  if reading.key == "" { return [] }
  key = rewrite.apply(reading.key) else return []
  withdrawn_shelves(clearance)
    .flat_map(shelf => nearby.starting_with(table, shelf, key))
    .map(address => {
      name = Name(address)
      found: Likeness = if name.key == key { :corrected } else { :cut_off }
      Lead { name, likeness: found, is_convincing: false, is_doubt: true }
    })
}

// Returns the withdrawn files that have the link's file name and numbers, in any folder.
pub fn withdrawn_namesakes(table: Listings, clearance: Audience, link: Name) -> List<Lead> {
  claim every lead in result { lead.likeness is :moved }

  nearby.with_ending(table, withdrawn_shelves(clearance), listings.ending(link, 1))
    .map(address => Lead { name: Name(address), likeness: :moved, is_convincing: false })
}

pub fn withdrawn_shelves(clearance: Audience) -> List<Shelf> {
  shelves_for(clearance).filter(shelf => shelf.is_withdrawn)
}

pub fn shelves_for(clearance: Audience) -> List<Shelf> {
  claim every shelf: Shelf { result.has(shelf) == may_read(clearance, shelf.audience) }

  Audience.all.filter(audience => may_read(clearance, audience)).flat_map(audience => {
    [false, true].map(is_withdrawn => Shelf { audience, is_withdrawn })
  })
}
