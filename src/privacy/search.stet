// Step 3 of the proof in src/privacy.stet: hidden files have no say in what the search finds.
part of search

import ./assumptions { look_the_same }

pub fn search_finds_the_same(a: State, b: State, clearance: Audience, readings: Readings) {
  proved require a.is_consistent(), b.is_consistent()
  proved require look_the_same(a, b, clearance, readings.texts)
  claim find(a, clearance, readings) == find(b, clearance, readings)

  (in_a, in_b) = (find(a, clearance, readings), find(b, clearance, readings))
  (reading, reading_in_b) =
    (best_reading(a, clearance, readings), best_reading(b, clearance, readings))
  proof reading_choice.same_reading_is_chosen(a, b, clearance, readings)
  prove reading == reading_in_b
  if reading.size > max_link_bytes {
    // Neither is searched.
    empty = Name("")
    prove in_a.link == empty and in_b.link == empty
    return
  }

  (link, others) = (Name(reading), other_readings(readings, reading))
  (of_a, of_b) = (
    leads.all(a.addresses, a.corrections, clearance, link, others),
    leads.all(b.addresses, b.corrections, clearance, link, others),
  )
  prove of_a == of_b
  matching.leads_give_same_matches(a, b, clearance, readings.texts, link, of_a)

  // The same leads have given the same matches.
  prove in_a == in_b
}
