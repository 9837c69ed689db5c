// Step 5 of the proof in src/privacy.stet: hidden files have no say in which pin is followed.
part of pin_choice

import ./assumptions { have_same_pins, look_the_same }

pub proof fn same_pin_is_followed(
  a: State,
  b: State,
  clearance: Audience,
  readings: Readings,
  matches: [Match],
) {
  require look_the_same(a, b, clearance, readings.texts)
  require have_same_pins(a, b, clearance, readings.texts)
  require a.addresses.has(readings.sent) == b.addresses.has(readings.sent)
  claim if pinned_file(a, clearance, readings, matches) returns in_a
      and pinned_file(b, clearance, readings, matches) returns in_b {
    identical(in_a, in_b)
  }

  if readings.in_pin_order() returns ranked {
    same_pin_ranks_first(a, b, clearance, ranked, matches)
  }
}

proof fn same_pin_ranks_first(
  a: State,
  b: State,
  clearance: Audience,
  ranked: [Text],
  matches: [Match],
) {
  require have_same_pins(a, b, clearance, ranked)
  require every it in ranked {
    identical(a.seen_at(clearance, it), b.seen_at(clearance, it))
  }

  claim if best_pin(a, clearance, ranked, matches) returns in_a
      and best_pin(b, clearance, ranked, matches) returns in_b {
    identical(in_a, in_b)
  }

  prove every reading in ranked {
    if pin_on(a, clearance, reading) returns in_a and pin_on(b, clearance, reading) returns in_b {
      identical(in_a, in_b)
    }
  }

  prove if first_pinned(a, clearance, ranked, matches) returns in_a
      and first_pinned(b, clearance, ranked, matches) returns in_b {
    in_a == in_b
  }

  prove every link in ranked {
    if loses_to_address(a, clearance, ranked, link) returns in_a
        and loses_to_address(b, clearance, ranked, link) returns in_b {
      in_a == in_b
    }
  }
}
