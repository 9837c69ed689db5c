// A step of the proof in src/privacy.stet.
part of search

import ./assumptions { look_the_same }

// This and the next two aren't lemmas, since a proof only knows that a loop's calls return if the
// code has made them.
pub fn find_twice(a: State, b: State, clearance: Audience, readings: Readings) {
  proved require a.is_consistent(), b.is_consistent()
  proved require look_the_same(a, b, clearance, readings.texts)
  claim find(a, clearance, readings) == find(b, clearance, readings)

  _ = (find(a, clearance, readings), find(b, clearance, readings))
  (reading, reading_in_b) =
    (best_reading(a, clearance, readings), best_reading(b, clearance, readings))
  proof reading_choice.same_reading(a, b, clearance, readings)
  prove reading == reading_in_b
  if reading.size > max_link_bytes {
    _ = Name("")
    return
  }

  (link, others) = (Name(reading), other_readings(readings, reading))
  (of_a, of_b) = (
    leads.all(a.addresses, a.corrections, clearance, link, others),
    leads.all(b.addresses, b.corrections, clearance, link, others),
  )
  prove of_a == of_b
  matching.follow_twice(a, b, clearance, readings.texts, link, of_a)
}
