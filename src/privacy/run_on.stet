// Step 6 of the proof in src/privacy.stet: hidden files have no say in what run-on text leads to.
part of run_on

import ./assumptions { look_the_same }

pub proof fn same_text_is_dropped(
  a: State,
  b: State,
  clearance: Audience,
  readings: Readings,
  findings: Findings,
) {
  require a.is_consistent(), b.is_consistent(), look_the_same(a, b, clearance, fronts(readings))
  require every front in fronts(readings) {
    look_the_same(a, b, clearance, longer_starts(readings, front))
  }

  claim if clear_match(a, clearance, readings, findings) returns in_a
      and clear_match(b, clearance, readings, findings) returns in_b {
    in_a == in_b
  }

  same_fronts_are_addresses(a, b, clearance, fronts(readings))

  prove every front in fronts(readings) {
    if begins_with_longer(a, clearance, readings, front) returns in_a
        and begins_with_longer(b, clearance, readings, front) returns in_b {
      in_a == in_b
    }
  }

  prove every address: Text {
    every text: Text {
      if runs_into_withdrawn(a, clearance, address, text) returns in_a
          and runs_into_withdrawn(b, clearance, address, text) returns in_b {
        in_a == in_b
      }
    }
  } by {
    same_longer_names_are_withdrawn(a, b, clearance, fronts(readings), address, text)
  }
}

proof fn same_fronts_are_addresses(a: State, b: State, clearance: Audience, candidates: [Text]) {
  require every it in candidates {
    identical(a.seen_at(clearance, it), b.seen_at(clearance, it))
  }

  claim if longest_address(a, clearance, candidates) returns in_a
      and longest_address(b, clearance, candidates) returns in_b {
    in_a == in_b
  }

  claim every address: Text {
    if has_withdrawn_twin(a, clearance, address, candidates) returns in_a
        and has_withdrawn_twin(b, clearance, address, candidates) returns in_b {
      in_a == in_b
    }
  }
}

proof fn same_longer_names_are_withdrawn(
  a: State,
  b: State,
  clearance: Audience,
  whole: [Text],
  address: Str,
  text: Str,
) {
  require a.is_consistent(), b.is_consistent(), look_the_same(a, b, clearance, whole)
  claim if runs_into_withdrawn(a, clearance, address, text) returns in_a
      and runs_into_withdrawn(b, clearance, address, text) returns in_b {
    in_a == in_b
  }

  prove every name: Name {
    if resembles_withdrawn(a, clearance, name) returns in_a
        and resembles_withdrawn(b, clearance, name) returns in_b {
      in_a == in_b
    }
  }
}
