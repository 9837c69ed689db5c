// Step 2 of the proof in src/privacy.stet: hidden files have no say in what a lead matches.
part of matching

import ./assumptions { look_the_same }

pub fn leads_give_same_matches(
  a: State,
  b: State,
  clearance: Audience,
  whole: [Text],
  link: Name,
  all: [Lead],
) {
  proved require look_the_same(a, b, clearance, whole)
  proved require every lead in all {
    if lead.likeness is :repaired { whole.has(lead.name.text) }
  }

  claim follow(a, clearance, link, all) == follow(b, clearance, link, all)

  (in_a, in_b) = (follow(a, clearance, link, all), follow(b, clearance, link, all))
  prove every lead in all {
    match_for(a, clearance, link, lead) == match_for(b, clearance, link, lead)
  }

  prove in_a == in_b
}
