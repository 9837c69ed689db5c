// Proves that the files which a caller can't read, the pins to those, the names which they could
// never see and all dismissals make no difference to what their link gets. Nothing calls this code,
// but main imports it so that it's proved.
import ./access { Audience }
import ./leads
import ./lookup
import ./matching
import ./pin_choice
import ./privacy/assumptions { have_same_pins, look_the_same }
import ./readings { Readings }
import ./run_on
import ./search
import ./state { State }

// The two states may differ in any hidden file or name that wasn't sent, or in which there are. So
// they may in any other pin, and in any dismissal. The one exception is in NOTES.md: a link that's
// exactly a hidden file's address is asked about, where it would have been guessed at or pinned.
pub fn hidden_files_change_no_answer(
  a: State,
  b: State,
  clearance: Audience,
  link: Str,
) -> ProofOnly<Bool> fails nothing {
  proved require a.is_consistent(), b.is_consistent()
  proved require look_the_same(a, b, clearance, Readings(link).texts)
  proved require look_the_same(a, b, clearance, run_on.fronts(Readings(link)))
  proved require every front in run_on.fronts(Readings(link)) {
    look_the_same(a, b, clearance, run_on.longer_starts(Readings(link), front))
  }

  proved require have_same_pins(a, b, clearance, Readings(link).texts)
  claim result

  readings = Readings(link)
  investigate_twice(a, b, clearance, readings)
  _ = run_on.fronts(readings)
  proof run_on.same_match(a, b, clearance, readings, lookup.investigate(a, clearance, readings))
  (in_a, in_b) = (lookup.resolve(a, clearance, link), lookup.resolve(b, clearance, link))
  prove identical(a.seen_at(clearance, link), b.seen_at(clearance, link))
  spec found = lookup.investigate(a, clearance, readings)
  prove every each in found.matches {
    identical(a.attachments.row(each.attachment_id), b.attachments.row(each.attachment_id))
  } by {
    prove matching.is_sound(a, clearance, each)
    prove a.id_at(each.target.text) == some(each.attachment_id)
    prove identical(a.seen_at(clearance, each.target.text), b.seen_at(clearance, each.target.text))
  }

  if a.addresses.has(link) == b.addresses.has(link) {
    proof pin_choice.same_pin(a, b, clearance, readings, found.matches)
  }

  prove if in_a is :not_found(_) and in_b is :not_found(_) { identical(in_a, in_b) }
  prove if a.addresses.has(link) == b.addresses.has(link) { identical(in_a, in_b) }
  is_exception = a.addresses.has(link) != b.addresses.has(link)
    and (in_a is :not_found(_)) != (in_b is :not_found(_))
  proof_only(is_exception or identical(in_a, in_b))
}

fn investigate_twice(a: State, b: State, clearance: Audience, readings: Readings) {
  proved require a.is_consistent(), b.is_consistent()
  proved require look_the_same(a, b, clearance, readings.texts)
  claim lookup.investigate(a, clearance, readings) == lookup.investigate(b, clearance, readings)

  (in_a, in_b) =
    (lookup.investigate(a, clearance, readings), lookup.investigate(b, clearance, readings))
  search.find_twice(a, b, clearance, readings)
  (of_a, of_b) = (
    leads.withdrawn_namesakes(a.addresses, clearance, in_a.link),
    leads.withdrawn_namesakes(b.addresses, clearance, in_b.link),
  )
  prove of_a == of_b
  matching.follow_twice(a, b, clearance, readings.texts, in_a.link, of_a)
}
