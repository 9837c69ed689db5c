// Decides which pin applies to a link, if any.
import ./access { Audience }
import ./address { plain_link }
import ./pins { is_same_link }
import ./readings { Readings, is_less_repaired }
import ./search
import ./state { Attachment, State }
import ./verdict { Match, has_free_way, has_withdrawn_rival }

// Of the link's pins to files that may be read, the one with this spelling comes first.
pub spec fn is_first_pin(state: State, clearance: Audience, link: Str, spelling: Str) -> Bool {
  is_same_link(spelling, link)
    and state.pinned_at(clearance, spelling) is not none
    and every other: Text {
      if is_same_link(other, link) and state.pinned_at(clearance, other) is not none {
        pins.comes_first(state.pins, spelling, other)
      }
    }
}

// Extra slashes aside, the reading is no address, and has a pin to this file that nothing stops.
spec fn leads_to(
  state: State,
  clearance: Audience,
  reading: Str,
  matches: [Match],
  file: Attachment,
) -> Bool {
  state.seen_at(clearance, plain_link(reading)) is none and any spelling: Text {
    is_same_link(spelling, reading)
      and state.pinned_at(clearance, spelling) is some((id, pinned))
      and identical(pinned, file)
      and has_free_way(id, matches)
  }
}

// Returns the file that a pin leads this link to, which may be withdrawn. `matches` are what the
// search found for the link.
pub fn pinned_file(
  state: State,
  clearance: Audience,
  readings: Readings,
  matches: [Match],
) -> Attachment? {
  claim if result is some(file) {
    not state.addresses.has(readings.sent)
      and any reading in readings.texts { leads_to(state, clearance, reading, matches, file) }
  }

  claim every spelling: Text {
    if is_first_pin(state, clearance, readings.sent, spelling)
        and state.pinned_at(clearance, spelling) is some((id, pinned))
        and has_free_way(id, matches)
        and not state.addresses.has(readings.sent)
        and not state.addresses.has(plain_link(readings.sent)) {
      result is some(file) and identical(pinned, file)
    }
  }

  // It reads nothing else that's stored, which src/privacy.stet relies on.
  claim identical(
    result,
    if state.addresses.has(readings.sent) {
      none
    } else {
      best_pin(state, clearance, readings.in_pin_order(), matches)
    },
  )

  if state.addresses.has(readings.sent) { return none }
  best_pin(state, clearance, readings.in_pin_order(), matches)
}

fn best_pin(state: State, clearance: Audience, ranked: [Text], matches: [Match]) -> Attachment? {
  claim if result is some(file) {
    any reading in ranked { leads_to(state, clearance, reading, matches, file) }
  }

  link = try first_pinned(state, clearance, ranked, matches)
  if loses_to_address(state, clearance, ranked, link) { return none }
  pin_on(state, clearance, link)?.1
}

fn pin_on(state: State, clearance: Audience, link: Str) -> (Text, Attachment)? {
  state.readable_pin(clearance, try first_spelling(state, clearance, link))
}

// A pin to a hidden file mustn't be noticed, so it doesn't stand in the way of another spelling's.
fn first_spelling(state: State, clearance: Audience, link: Str) -> Text? {
  claim if result is some(spelling) { is_first_pin(state, clearance, link, spelling) }
  claim every spelling: Text {
    if is_same_link(spelling, link) and state.pinned_at(clearance, spelling) is not none {
      result is some(first)
        and (first == spelling or not is_first_pin(state, clearance, link, spelling))
    }
  }

  spellings = pins.spellings(state.pins, link)
  pins.first(state.pins, spellings.filter(it => state.readable_pin(clearance, it) is not none))
}

fn first_pinned(state: State, clearance: Audience, ranked: [Text], matches: [Match]) -> Text? {
  ranked[
    try ranked.find_where(reading => {
      pin_on(state, clearance, reading) is some((id, _)) and not has_withdrawn_rival(id, matches)
    })
  ]
}

fn loses_to_address(state: State, clearance: Audience, ranked: [Text], link: Str) -> Bool {
  state.readable_at(clearance, plain_link(link)) is not none or ranked.any(reading => {
    state.readable_at(clearance, reading) is not none and not is_less_repaired(link, reading)
  })
}

// Each of these readings has the same pins to readable files in both states, however their slashes
// are spelled. Without its extra slashes, it's the address of the same readable file, or of none.
pub spec fn have_same_pins(a: State, b: State, clearance: Audience, readings: [Text]) -> Bool {
  every reading in readings {
    identical(a.seen_at(clearance, plain_link(reading)), b.seen_at(clearance, plain_link(reading)))
      and every spelling: Text {
        if is_same_link(spelling, reading) {
          identical(a.pinned_at(clearance, spelling), b.pinned_at(clearance, spelling))
            and (a.pinned_at(clearance, spelling) is none
              or a.pins.row(spelling) == b.pins.row(spelling))
        }
      }
  }
}

// Compares two runs, for src/privacy.stet.
pub proof fn same_pin(
  a: State,
  b: State,
  clearance: Audience,
  readings: Readings,
  matches: [Match],
) {
  require search.look_the_same(a, b, clearance, readings.texts)
  require have_same_pins(a, b, clearance, readings.texts)
  require a.addresses.has(readings.sent) == b.addresses.has(readings.sent)
  claim if pinned_file(a, clearance, readings, matches) returns in_a
      and pinned_file(b, clearance, readings, matches) returns in_b {
    identical(in_a, in_b)
  }

  if readings.in_pin_order() returns ranked { same_best(a, b, clearance, ranked, matches) }
}

proof fn same_best(a: State, b: State, clearance: Audience, ranked: [Text], matches: [Match]) {
  require have_same_pins(a, b, clearance, ranked)
  require every it in ranked {
    identical(a.seen_at(clearance, it), b.seen_at(clearance, it))
  }

  claim if best_pin(a, clearance, ranked, matches) returns in_a
      and best_pin(b, clearance, ranked, matches) returns in_b {
    identical(in_a, in_b)
  }

  prove every reading in ranked {
    if pin_on(a, clearance, reading) returns in_a and pin_on(b, clearance, reading) returns in_b {
      identical(in_a, in_b)
    }
  }

  prove if first_pinned(a, clearance, ranked, matches) returns in_a
      and first_pinned(b, clearance, ranked, matches) returns in_b {
    in_a == in_b
  }

  prove every link in ranked {
    if loses_to_address(a, clearance, ranked, link) returns in_a
        and loses_to_address(b, clearance, ranked, link) returns in_b {
      in_a == in_b
    }
  }
}
