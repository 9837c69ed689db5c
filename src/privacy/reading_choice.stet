// Step 1 of the proof in src/privacy.stet: hidden files have no say in how a link is read.
part of reading_choice

import ./assumptions { look_the_same }

pub proof fn same_reading_is_chosen(a: State, b: State, clearance: Audience, readings: Readings) {
  require a.is_consistent(), b.is_consistent(), look_the_same(a, b, clearance, readings.texts)
  claim if best_reading(a, clearance, readings) returns in_a
      and best_reading(b, clearance, readings) returns in_b {
    in_a == in_b
  }

  // Each of the two ways to choose a reading only asks about files that may be read.
  if readings.least_repaired_first() returns ranked {
    same_reading_is_an_address(a, b, clearance, readings.texts, ranked)
  }

  if readings.most_repaired_first() returns ranked {
    same_reading_resembles_an_address(a, b, clearance, readings.texts, ranked)
  }
}

proof fn same_reading_is_an_address(
  a: State,
  b: State,
  clearance: Audience,
  whole: [Text],
  readings: [Text],
) {
  require look_the_same(a, b, clearance, whole), every reading in readings { whole.has(reading) }
  claim if first_address(a, clearance, readings) returns in_a
      and first_address(b, clearance, readings) returns in_b {
    in_a == in_b
  }
}

proof fn same_reading_resembles_an_address(
  a: State,
  b: State,
  clearance: Audience,
  whole: [Text],
  readings: [Text],
) {
  require a.is_consistent(), b.is_consistent(), look_the_same(a, b, clearance, whole)
  claim if first_resembling(a, clearance, readings) returns in_a
      and first_resembling(b, clearance, readings) returns in_b {
    in_a == in_b
  }

  prove every reading: Text {
    if resembles_address(a, clearance, reading) returns in_a
        and resembles_address(b, clearance, reading) returns in_b {
      in_a == in_b
    }
  }
}
