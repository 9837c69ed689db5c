// Decides which pin applies to a link, if any.
part privacy/pin_choice

import ./access { Audience }
import ./address { plain_link }
import ./matching
import ./pins { is_same_link }
import ./readings { Readings, is_less_repaired }
import ./state { Attachment, State }
import ./verdict { Match, has_free_way, has_withdrawn_rival }

// The link has a pin to a file that may be read, whatever extra slashes either has.
pub spec fn has_pin(state: State, clearance: Audience, link: Str) -> Bool {
  any spelling: Text {
    is_same_link(spelling, link) and state.pinned_at(clearance, spelling) is not none
  }
}

// Of the link's pins to files that may be read, the one with this spelling comes first.
pub spec fn is_first_pin(state: State, clearance: Audience, link: Str, spelling: Str) -> Bool {
  is_same_link(spelling, link)
    and state.pinned_at(clearance, spelling) is not none
    and every other: Text {
      if is_same_link(other, link) and state.pinned_at(clearance, other) is not none {
        pins.comes_first(state.pins, spelling, other)
      }
    }
}

// Extra slashes aside, the reading is no address, and has a pin to this file that nothing stops.
spec fn leads_to(
  state: State,
  clearance: Audience,
  reading: Str,
  matches: [Match],
  file: Attachment,
) -> Bool {
  state.seen_at(clearance, plain_link(reading)) is none and any spelling: Text {
    is_same_link(spelling, reading)
      and state.pinned_at(clearance, spelling) is some((id, pinned))
      and identical(pinned, file)
      and has_free_way(id, matches)
  }
}

// Returns the file that a pin leads this link to, which may be withdrawn. `matches` are what the
// search found for the link.
pub fn pinned_file(
  state: State,
  clearance: Audience,
  readings: Readings,
  matches: [Match],
) -> Attachment? {
  claim if result is some(file) {
    not state.addresses.has(readings.sent)
      and any reading in readings.texts { leads_to(state, clearance, reading, matches, file) }
  }

  claim every spelling: Text {
    if is_first_pin(state, clearance, readings.sent, spelling)
        and state.pinned_at(clearance, spelling) is some((id, pinned))
        and has_free_way(id, matches)
        and not state.addresses.has(readings.sent)
        and not state.addresses.has(plain_link(readings.sent)) {
      result is some(file) and identical(pinned, file)
    }
  }

  // Only a withdrawn file keeps a pinned link from its pin.
  claim if has_pin(state, clearance, readings.sent)
      and not state.addresses.has(readings.sent)
      and not state.addresses.has(plain_link(readings.sent)) {
    result is not none or matching.has_close(matches, is_withdrawn: true)
  }

  // It reads nothing else that's stored, which src/privacy/pin_choice.stet relies on.
  claim identical(
    result,
    if state.addresses.has(readings.sent) {
      none
    } else {
      best_pin(state, clearance, readings.in_pin_order(), matches)
    },
  )

  if state.addresses.has(readings.sent) { return none }
  best_pin(state, clearance, readings.in_pin_order(), matches)
}

fn best_pin(state: State, clearance: Audience, ranked: [Text], matches: [Match]) -> Attachment? {
  claim if result is some(file) {
    any reading in ranked { leads_to(state, clearance, reading, matches, file) }
  }

  link = try first_pinned(state, clearance, ranked, matches)
  if loses_to_address(state, clearance, ranked, link) { return none }
  pin_on(state, clearance, link)?.1
}

fn pin_on(state: State, clearance: Audience, link: Str) -> (Text, Attachment)? {
  state.readable_pin(clearance, try first_spelling(state, clearance, link))
}

// A pin to a hidden file mustn't be noticed, so it doesn't stand in the way of another spelling's.
fn first_spelling(state: State, clearance: Audience, link: Str) -> Text? {
  claim if result is some(spelling) { is_first_pin(state, clearance, link, spelling) }
  claim every spelling: Text {
    if is_same_link(spelling, link) and state.pinned_at(clearance, spelling) is not none {
      result is some(first)
        and (first == spelling or not is_first_pin(state, clearance, link, spelling))
    }
  }

  spellings = pins.spellings(state.pins, link)
  pins.first(state.pins, spellings.filter(it => state.readable_pin(clearance, it) is not none))
}

fn first_pinned(state: State, clearance: Audience, ranked: [Text], matches: [Match]) -> Text? {
  ranked[
    try ranked.find_where(reading => {
      pin_on(state, clearance, reading) is some((id, _)) and not has_withdrawn_rival(id, matches)
    })
  ]
}

fn loses_to_address(state: State, clearance: Audience, ranked: [Text], link: Str) -> Bool {
  state.readable_at(clearance, plain_link(link)) is not none or ranked.any(reading => {
    state.readable_at(clearance, reading) is not none and not is_less_repaired(link, reading)
  })
}
