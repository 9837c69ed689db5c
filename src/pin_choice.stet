// Decides which pin applies to a link, if any.
import ./access { Audience }
import ./damage
import ./search
import ./state { Attachment, State }
import ./verdict { Match }

// No withdrawn file but this one shares more than its file name with the link.
pub spec fn has_free_way(id: Str, matches: [Match]) -> Bool {
  every found in matches {
    if found.is_withdrawn and found.likeness is not :moved { found.attachment_id == id }
  }
}

// Returns the file that a pin leads this link to, which may be withdrawn. `matches` are what the
// search found for the link.
pub fn pinned_file(state: State, clearance: Audience, sent: Str, matches: [Match]) -> Attachment? {
  claim if result is some(file) {
    not state.addresses.has(sent) and any reading in damage.variants(damage.readings(sent)) {
      state.pinned_at(clearance, reading) is some((id, pinned))
        and identical(pinned, file)
        and has_free_way(id, matches)
        and state.seen_at(clearance, reading) is none
    }
  }

  claim if state.pinned_at(clearance, sent) is some((id, pinned))
      and has_free_way(id, matches)
      and not state.addresses.has(sent) {
    result is some(file) and identical(pinned, file)
  }

  // It reads nothing else that's stored, which src/privacy.stet relies on.
  claim identical(
    result,
    if state.addresses.has(sent) {
      none
    } else {
      best_pin(state, clearance, ranked_readings(sent), matches)
    },
  )

  if state.addresses.has(sent) { return none }
  best_pin(state, clearance, ranked_readings(sent), matches)
}

// The link as it was sent comes first, even if reading it as Latin-1 has made it longer.
fn ranked_readings(sent: Str) -> List<Text> {
  [sent] + search.least_repaired_first(damage.readings(sent))
}

fn best_pin(state: State, clearance: Audience, readings: [Text], matches: [Match]) -> Attachment? {
  link = try first_pinned(state, clearance, readings, matches)
  if loses_to_address(state, clearance, readings, link) { return none }
  state.readable_pin(clearance, link)?.1
}

fn first_pinned(state: State, clearance: Audience, readings: [Text], matches: [Match]) -> Text? {
  readings[
    try readings.find_where(reading => {
      state.readable_pin(clearance, reading) is some((id, _)) and not is_stopped(id, matches)
    })
  ]
}

fn loses_to_address(state: State, clearance: Audience, readings: [Text], link: Str) -> Bool {
  readings.any(reading => {
    state.readable_at(clearance, reading) is not none and not is_less_repaired(link, reading)
  })
}

// Returns whether a withdrawn file, other than the pinned one, is close enough to stop a guess.
pub fn is_stopped(pinned_id: Str, matches: [Match]) -> Bool {
  matches.any(it => it.is_withdrawn and it.likeness is not :moved and it.attachment_id != pinned_id)
}

// Not every repair makes a link shorter, as when it turns a backslash around.
fn is_less_repaired(reading: Str, other: Str) -> Bool {
  reading != other
    and (reading.size > other.size or damage.variants(damage.readings(reading)).has(other))
}

// Each of these readings is pinned to the same readable file in both states, or to none.
pub spec fn have_same_pins(a: State, b: State, clearance: Audience, sent: [Text]) -> Bool {
  every reading in sent {
    identical(a.pinned_at(clearance, reading), b.pinned_at(clearance, reading))
  }
}

// Compares two runs, for src/privacy.stet.
pub proof fn same_pin(a: State, b: State, clearance: Audience, sent: Str, matches: [Match]) {
  require search.look_the_same(a, b, clearance, damage.variants(damage.readings(sent)))
  require have_same_pins(a, b, clearance, damage.variants(damage.readings(sent)))
  require a.addresses.has(sent) == b.addresses.has(sent)
  claim if pinned_file(a, clearance, sent, matches) returns in_a
      and pinned_file(b, clearance, sent, matches) returns in_b {
    identical(in_a, in_b)
  }

  if ranked_readings(sent) returns ranked { same_best(a, b, clearance, ranked, matches) }
}

proof fn same_best(a: State, b: State, clearance: Audience, readings: [Text], matches: [Match]) {
  require have_same_pins(a, b, clearance, readings)
  require every it in readings {
    identical(a.seen_at(clearance, it), b.seen_at(clearance, it))
  }

  claim if best_pin(a, clearance, readings, matches) returns in_a
      and best_pin(b, clearance, readings, matches) returns in_b {
    identical(in_a, in_b)
  }

  prove if first_pinned(a, clearance, readings, matches) returns in_a
      and first_pinned(b, clearance, readings, matches) returns in_b {
    in_a == in_b
  }

  prove every link: Text {
    if loses_to_address(a, clearance, readings, link) returns in_a
        and loses_to_address(b, clearance, readings, link) returns in_b {
      in_a == in_b
    }
  }
}
