// Works out what a link leads to, for one caller.
import ./access { Audience }
import ./address { Address, plain_link }
import ./matching { has_close, has_exact }
import ./names { Name }
import ./pin_choice
import ./promises
import ./reading_choice
import ./readings { Readings }
import ./run_on
import ./search { Findings }
import ./state { Attachment, State, Withdrawal }
import ./verdict { Match }

pub type Answer =
  | file(Attachment)
  | renamed(Address)
  | withdrawn(address: Text, withdrawal: Withdrawal)
  | pinned(Address)
  | guessed(Match)
  | not_found(choices: List<Match>)

// `link` is the path after /files/, decoded once. src/promises.stet spells out each rule.
pub fn resolve(state: State, clearance: Audience, link: Str) -> Answer {
  spec readings = Readings(link)
  spec findings = investigate(state, clearance, readings)
  spec matches = findings.matches
  spec fronts = run_on.fronts(readings)
  spec is_broken = not state.addresses.has(link)

  // `repaired` is the same as `findings.link`, unless it's too long to be searched for. The
  // findings then have an empty link and no matches, though a pin or run-on text may still lead
  // somewhere.
  spec best = reading_choice.best_reading(state, clearance, readings)
  spec repaired = Name(best)
  spec is_searched = best.size <= 1_024

  // What the caller may see
  claim promises.is_readable_and_true(result, state, clearance)
  claim if state.is_consistent() {
    promises.has_no_private_name(result, state, clearance, link, readings, fronts)
  }

  // Addresses
  claim promises.exact_address_wins(result, state, clearance, link)
  claim if state.is_consistent() { promises.leads_to_own_address(result, state, link) }

  // Versions
  claim promises.keeps_version(result, state, clearance, link, readings, repaired, fronts)

  // Rivals and withdrawn files
  claim if result is :guessed(chosen) { promises.has_no_rival(chosen, matches) }
  claim if result is :pinned(_) { not has_close(matches, is_withdrawn: true) }
  claim if state.is_consistent() and result is :guessed(_) | :pinned(_) and is_searched {
    search.is_like_no_withdrawn(state, clearance, readings)
  }

  // Pins
  spec may_be_pinned = is_broken and not state.addresses.has(plain_link(link))
  claim if result is :pinned(address) { promises.is_pinned(state, clearance, readings, address) }
  claim if may_be_pinned {
    promises.follows_first_pin(result, state, clearance, link, matches)
  }

  claim if may_be_pinned and pin_choice.has_pin(state, clearance, link) {
    result is not :guessed(_)
  }

  // Broken links are rescued
  claim if is_broken {
    promises.acts_on_clear_case(result, state, clearance, readings, repaired, matches)
  }

  claim if result is :not_found(choices) { verdict.offers_all(repaired, matches, choices) }
  claim if is_broken and is_searched {
    promises.reaches_repaired_address(result, state, clearance, readings, repaired)
  }

  // Run-on text, which changes no answer that a pin or the search gives
  spec pin = pin_choice.pinned_file(state, clearance, readings, matches)
  spec clear = verdict.clear_match(findings.link, matches)
  claim if pin is some(file) { promises.is_pin_to(result, file) }
  claim if is_broken and pin is none and clear is some(found) {
    promises.is_guess_at(result, state, found)
  }

  spec offered = verdict.choices(findings.link, matches)
  claim if is_broken and pin is none and clear is none {
    promises.keeps_choices_or_drops_text(result, state, clearance, readings, fronts, offered)
  }

  if state.readable_at(clearance, link) is some((_, file)) {
    if file.withdrawal is some(why) { return :withdrawn(link, why) }
    return if file.address == link { :file(file) } else { :renamed(file.address) }
  }

  match rescue(state, clearance, link) {
    :answered(answer) => answer
    :failed(findings) => :not_found(verdict.choices(findings.link, findings.matches))
  }
}

pub type Rescue = answered(Answer) | failed(Findings)

// Tries a pin, then a guess, and then dropping run-on text, for a link that's no readable address.
pub fn rescue(state: State, clearance: Audience, sent: Str) -> Rescue {
  readings = Readings(sent)
  findings = investigate(state, clearance, readings)
  if pin_choice.pinned_file(state, clearance, readings, findings.matches) is some(file) {
    if file.withdrawal is some(why) { return :answered(:withdrawn(file.address, why)) }
    return :answered(:pinned(file.address))
  }

  // The link isn't broken if it's the address of a hidden file, so it mustn't lead to another.
  if state.addresses.has(sent) { return :failed(findings) }

  chosen = verdict.clear_match(findings.link, findings.matches)
    else run_on.clear_match(state, clearance, readings, findings)
    else return :failed(findings)
  file = state.attachments.get(chosen.attachment_id) else panic("it was just found")
  if file.withdrawal is some(why) { return :answered(:withdrawn(chosen.target.text, why)) }
  :answered(:guessed(chosen))
}

// Returns all the files that count for or against a link. One search is enough, unless it would
// have a typo acted on. That's the weakest clear case, which a withdrawn namesake in any folder
// stops.
pub fn investigate(state: State, clearance: Audience, readings: Readings) -> Findings {
  // The second search spoils nothing that the first one promises.
  spec repaired = reading_choice.best_reading(state, clearance, readings)
  claim result.are_sound(state, clearance, readings)
  claim if repaired.size <= 1_024 {
    result.link == Name(repaired) and has_exact(state, clearance, result.link, result.matches)
  } else {
    result.matches.is_empty()
  }

  claim if state.is_consistent() and repaired.size <= 1_024 {
    every is_withdrawn: Bool {
      if search.is_stored(state, clearance, result.link, is_withdrawn) {
        has_close(result.matches, is_withdrawn)
      }
    }
  }

  claim if state.is_consistent() and repaired.size <= 1_024 {
    has_close(result.matches, true) or search.is_like_no_withdrawn(state, clearance, readings)
  }

  findings = search.find(state, clearance, readings)
  Findings { link, matches } = findings
  is_clear_typo = verdict.clear_match(link, matches)?.likeness is some(:one_typo)
  if not is_clear_typo { return findings }
  Findings { matches: matches + search.withdrawn_namesakes(state, clearance, link), link }
}
