// Proves that the files which a caller can't read, the pins to those, the names which they could
// never see and all dismissals make no difference to what their link gets. Nothing calls this code,
// but main imports it so that it's proved.
//
// It answers one link in two states, a and b, and shows that each stage of src/lookup.stet comes
// out the same in both. A step is a part of the module that it's about, so that it can name that
// one's private functions.
//
//   What's assumed of a and b   privacy/assumptions.stet
//   1. same_reading_is_chosen   privacy/reading_choice.stet
//   2. leads_give_same_matches  privacy/matching.stet
//   3. search_finds_the_same    privacy/search.stet, from 1 and 2
//   4. same_files_are_weighed   below, from 2 and 3
//   5. same_pin_is_followed     privacy/pin_choice.stet
//   6. same_text_is_dropped     privacy/run_on.stet
//   The theorem                 below, from 4, 5 and 6
//
// A proof only knows that a function with a loop returns if some code has called it. So steps 2 to
// 4 and the theorem aren't lemmas, but ordinary functions that make the calls which they compare.
import ./access { Audience }
import ./leads
import ./lookup
import ./matching
import ./pin_choice
import ./privacy/assumptions { have_same_pins, look_the_same }
import ./readings { Readings }
import ./run_on
import ./search
import ./state { State }

// The two states may differ in any hidden file or name that wasn't sent, or in which there are. So
// they may in any other pin, and in any dismissal. The one exception is a link that's exactly a
// hidden file's address. That's asked about, where it would have been guessed at or pinned.
pub fn hidden_files_change_no_answer(
  a: State,
  b: State,
  clearance: Audience,
  link: Str,
) -> ProofOnly<Bool> fails nothing {
  proved require a.is_consistent(), b.is_consistent()
  proved require look_the_same(a, b, clearance, Readings(link).texts)
  proved require look_the_same(a, b, clearance, run_on.fronts(Readings(link)))
  proved require every front in run_on.fronts(Readings(link)) {
    look_the_same(a, b, clearance, run_on.longer_starts(Readings(link), front))
  }

  proved require have_same_pins(a, b, clearance, Readings(link).texts)
  claim result

  readings = Readings(link)
  same_files_are_weighed(a, b, clearance, readings)

  // What's assumed of the fronts holds of the ones that are really found.
  fronts = run_on.fronts(readings)
  prove look_the_same(a, b, clearance, fronts)
  spec found = lookup.investigate(a, clearance, readings)
  proof run_on.same_text_is_dropped(a, b, clearance, readings, found)

  (in_a, in_b) = (lookup.resolve(a, clearance, link), lookup.resolve(b, clearance, link))
  prove identical(a.seen_at(clearance, link), b.seen_at(clearance, link))

  // A file that was found may be read, so it's the same in both states, down to its withdrawal.
  prove every each in found.matches {
    identical(a.attachments.row(each.attachment_id), b.attachments.row(each.attachment_id))
  } by {
    prove matching.is_sound(a, clearance, each)
    prove a.id_at(each.target.text) == some(each.attachment_id)
    prove identical(a.seen_at(clearance, each.target.text), b.seen_at(clearance, each.target.text))
  }

  if a.addresses.has(link) == b.addresses.has(link) {
    proof pin_choice.same_pin_is_followed(a, b, clearance, readings, found.matches)
  }

  prove if in_a is :not_found(_) and in_b is :not_found(_) { identical(in_a, in_b) }
  prove if a.addresses.has(link) == b.addresses.has(link) { identical(in_a, in_b) }
  is_exception = a.addresses.has(link) != b.addresses.has(link)
    and (in_a is :not_found(_)) != (in_b is :not_found(_))
  proof_only(is_exception or identical(in_a, in_b))
}

// Step 4: hidden files have no say in the second search either, for a typo's withdrawn namesakes.
fn same_files_are_weighed(a: State, b: State, clearance: Audience, readings: Readings) {
  proved require a.is_consistent(), b.is_consistent()
  proved require look_the_same(a, b, clearance, readings.texts)
  claim lookup.investigate(a, clearance, readings) == lookup.investigate(b, clearance, readings)

  (in_a, in_b) =
    (lookup.investigate(a, clearance, readings), lookup.investigate(b, clearance, readings))
  search.search_finds_the_same(a, b, clearance, readings)
  (of_a, of_b) = (
    leads.withdrawn_namesakes(a.addresses, clearance, in_a.link),
    leads.withdrawn_namesakes(b.addresses, clearance, in_b.link),
  )
  prove of_a == of_b
  matching.leads_give_same_matches(a, b, clearance, readings.texts, in_a.link, of_a)
}
