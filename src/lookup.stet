// Works out what a link leads to, for one caller.
import ./access { Audience, may_read }
import ./address { Address, plain_link }
import ./matching { has_close, is_readable_as, is_sound }
import ./names { Name, numbers_of }
import ./pin_choice
import ./pins { is_same_link }
import ./reading_choice
import ./readings { Readings }
import ./run_on
import ./search { Findings, is_stored }
import ./state { Attachment, State, Withdrawal }
import ./verdict { Match, is_clear, is_same_version, offers_all }

pub type Answer =
  | file(Attachment)
  | renamed(Address)
  | withdrawn(address: Text, withdrawal: Withdrawal)
  | pinned(Address)
  | guessed(Match)
  | not_found(choices: List<Match>)

// Extra slashes aside, one of these readings is no address, and is pinned to the readable file
// that's now at `address`.
spec fn is_pinned(state: State, clearance: Audience, readings: Readings, address: Str) -> Bool {
  any reading in readings.texts {
    state.seen_at(clearance, plain_link(reading)) is none and any spelling: Text {
      is_same_link(spelling, reading)
        and state.pinned_at(clearance, spelling) is some((_, file))
        and file.address == address
    }
  }
}

// The address has the numbers of what stands in front of some run-on text, which adds none.
spec fn has_version_in_front(readings: Readings, fronts: [Text], address: Str) -> Bool {
  any front in fronts {
    numbers_of(address) == numbers_of(front) and run_on.has_no_other_number(readings, front)
  }
}

// `link` is the path after /files/, decoded once.
pub fn resolve(state: State, clearance: Audience, link: Str) -> Answer {
  // An exact address, current or former, gets its own file or nothing.
  claim match state.file_at(link) {
    none => result is not :file(_) | :renamed(_)
    some(stored) if not may_read(clearance, stored.audience) => result is :not_found(_)
    some(stored) if stored.withdrawal is some(why) => result is :withdrawn(_, told) and told == why
    some(stored) if stored.address == link => result is :file(sent) and identical(sent, stored)
    some(stored) => result is :renamed(address) and address == stored.address
  }

  // Nothing is suggested or reported that the caller can't read, and no guess or pin redirects to a
  // withdrawn file.
  claim match result {
    :guessed(chosen) => is_sound(state, clearance, chosen) and not chosen.is_withdrawn
    :not_found(choices) => every choice in choices { is_sound(state, clearance, choice) }
    :withdrawn(address, told) => any id: Text {
      is_readable_as(state, clearance, id, address)
        and state.attachments.row(id)?.withdrawal == some(told)
    }
    :pinned(address) => any id: Text {
      state.attachments.row(id) is some(file)
        and file.address == address
        and may_read(clearance, file.audience)
        and file.withdrawal is none
    }
    :file(_) | :renamed(_) => true
  }

  // No answer has a name that its file only had while the caller couldn't read it, unless they sent
  // the whole of it.
  spec readings = Readings(link)
  spec fronts = run_on.fronts(readings)
  claim if state.is_consistent() {
    match result {
      :file(found) => found.address == link
      :renamed(address) | :pinned(address) => state.could_see(clearance, address)
      :withdrawn(address, _) => address == link
        or state.could_see(clearance, address)
        or readings.texts.has(address)
        or fronts.has(address)
      :guessed(chosen) => state.could_see(clearance, chosen.target.text)
        or readings.texts.has(chosen.target.text)
        or fronts.has(chosen.target.text)
      :not_found(choices) => every choice in choices {
        state.could_see(clearance, choice.target.text) or readings.texts.has(choice.target.text)
      }
    }
  }

  // No other file that was found fits as well as a guess, and none that's close is withdrawn.
  spec matches = investigate(state, clearance, readings).matches
  claim if result is :guessed(chosen) {
    every other in matches {
      if other.attachment_id != chosen.attachment_id {
        Int(other.likeness) > Int(chosen.likeness)
          and (not other.is_withdrawn or other.likeness is :moved)
      }
    }
  }

  // Nothing is guessed if a withdrawn file that the caller may read is spelled like the link, as it
  // was sent or at any step of its repair. A name that they could never see only counts if it's
  // whole. Only run-on text leads anywhere from a link that's too long to be searched for.
  claim if state.is_consistent()
      and result is :guessed(_)
      and reading_choice.best_reading(state, clearance, readings).size <= 1_024 {
    every reading in readings.texts {
      if reading.size <= 1_024 and Name(reading) returns name {
        not is_stored(state, clearance, name, is_withdrawn: true)
      }
    }
  }

  // Whatever is guessed or offered has the version that the link has, once its damage is undone.
  spec repaired = Name(reading_choice.best_reading(state, clearance, readings))
  claim match result {
    :guessed(chosen) => numbers_of(chosen.target.text) == numbers_of(repaired.text)
      or has_version_in_front(readings, fronts, chosen.target.text)
    :withdrawn(address, _) => address == link
      or numbers_of(address) == numbers_of(repaired.text)
      or has_version_in_front(readings, fronts, address)
      or is_pinned(state, clearance, readings, address)
    :not_found(choices) => every choice in choices { is_same_version(repaired, choice) }
    :file(_) | :renamed(_) | :pinned(_) => true
  }

  // Unless a pin answers it, a clear case is redirected or reported as withdrawn, and any other
  // gets its choices.
  claim every found in matches {
    if is_clear(repaired, matches, found) and not state.addresses.has(link) {
      match result {
        :guessed(chosen) => chosen.attachment_id == found.attachment_id
        :withdrawn(address, told) => state.attachments.row(found.attachment_id)?.withdrawal
            == some(told)
          or is_pinned(state, clearance, readings, address)
        :pinned(_) => true
        else => false
      }
    }
  }

  claim if result is :not_found(choices) { offers_all(repaired, matches, choices) }

  // A link that's a readable file's address once it's repaired leads to no other, unless by a pin,
  // and to no dead end.
  claim if state.file_at(repaired.text) is some(meant)
      and may_read(clearance, meant.audience)
      and repaired.text.size <= 1_024
      and not state.addresses.has(link) {
    match result {
      :guessed(chosen) => state.id_at(repaired.text) == some(chosen.attachment_id)
      :withdrawn(address, told) =>
        meant.withdrawal == some(told) or is_pinned(state, clearance, readings, address)
      :pinned(_) => true
      :not_found(choices) => not choices.is_empty()
      :file(_) | :renamed(_) => false
    }
  }

  // Whoever follows a redirect or a choice arrives at an exact address of the file that was meant.
  claim if state.is_consistent() {
    match result {
      :renamed(address) => state.id_at(address) == state.id_at(link)
      :guessed(chosen) => state.id_at(chosen.target.text) == some(chosen.attachment_id)
      :not_found(choices) => every choice in choices {
        state.id_at(choice.target.text) == some(choice.attachment_id)
      }
      :file(_) | :withdrawn(_, _) | :pinned(_) => true
    }
  }

  // A pin is only followed if the link is repaired into the pinned one, and never by a search.
  claim if result is :pinned(address) { is_pinned(state, clearance, readings, address) }

  // A pinned link gets its file, unless another that's close is withdrawn. Even then it's never
  // redirected elsewhere.
  spec is_no_address = not state.addresses.has(link) and not state.addresses.has(plain_link(link))
  claim every spelling: Text {
    if is_no_address
        and pin_choice.is_first_pin(state, clearance, link, spelling)
        and state.pinned_at(clearance, spelling) is some((id, file)) {
      if not verdict.has_free_way(id, matches) {
        result is :withdrawn(_, _) | :not_found(_)
      } else if file.withdrawal is some(why) {
        result is :withdrawn(address, told) and address == file.address and told == why
      } else {
        result is :pinned(address) and address == file.address
      }
    }
  }

  // No extra slash, in the link or in a pin on it, leaves the link to a guess.
  claim every spelling: Text {
    if is_no_address
        and is_same_link(spelling, link)
        and state.pinned_at(clearance, spelling) is not none {
      result is not :guessed(_)
    }
  }

  // A pin leads past no withdrawn file that the search found, or that's spelled like the link.
  claim if result is :pinned(_) { not has_close(matches, true) }
  claim if state.is_consistent()
      and result is :pinned(_)
      and reading_choice.best_reading(state, clearance, readings).size <= 1_024 {
    every reading in readings.texts {
      if reading.size <= 1_024 and Name(reading) returns name {
        not is_stored(state, clearance, name, is_withdrawn: true)
      }
    }
  }

  // Run-on text changes no answer that a pin or the search gives.
  spec searched = investigate(state, clearance, readings).link
  spec pin = pin_choice.pinned_file(state, clearance, readings, matches)
  spec clear = verdict.clear_match(searched, matches)
  claim if pin is some(file) {
    match file.withdrawal {
      some(why) => result is :withdrawn(address, told) and address == file.address and told == why
      none => result is :pinned(address) and address == file.address
    }
  }

  claim if pin is none and clear is some(found) and not state.addresses.has(link) {
    match state.attachments.row(found.attachment_id)?.withdrawal {
      some(why) =>
        result is :withdrawn(address, told) and address == found.target.text and told == why
      none => result is :guessed(chosen) and chosen == found
    }
  }

  // Any other link keeps its choices, or gets the file of an address that's in front of run-on
  // text. It then begins with no longer address, and had no other file among those choices.
  claim if pin is none and clear is none and not state.addresses.has(link) {
    if result is :not_found(choices) {
      choices == verdict.choices(searched, matches)
    } else {
      any front in fronts {
        state.seen_at(clearance, front) is some((id, file))
          and (every other in fronts {
            state.seen_at(clearance, other) is none or other.size <= front.size
          })
          and run_on.is_longest(state, clearance, readings, front)
          and (every choice in verdict.choices(searched, matches) { choice.attachment_id == id })
          and match result {
            :guessed(chosen) => chosen.attachment_id == id
            :withdrawn(_, told) => file.withdrawal == some(told)
            else => false
          }
      }
    }
  }

  if state.readable_at(clearance, link) is some((_, file)) {
    if file.withdrawal is some(why) { return :withdrawn(link, why) }
    return if file.address == link { :file(file) } else { :renamed(file.address) }
  }

  match rescue(state, clearance, link) {
    :answered(answer) => answer
    :failed(findings) => :not_found(verdict.choices(findings.link, findings.matches))
  }
}

pub type Rescue = answered(Answer) | failed(Findings)

// Tries a pin, then a guess, and then dropping run-on text, for a link that's no readable address.
pub fn rescue(state: State, clearance: Audience, sent: Str) -> Rescue {
  readings = Readings(sent)
  findings = investigate(state, clearance, readings)
  if pin_choice.pinned_file(state, clearance, readings, findings.matches) is some(file) {
    if file.withdrawal is some(why) { return :answered(:withdrawn(file.address, why)) }
    return :answered(:pinned(file.address))
  }

  // The link isn't broken if it's the address of a hidden file, so it mustn't lead to another.
  if state.addresses.has(sent) { return :failed(findings) }

  chosen = verdict.clear_match(findings.link, findings.matches)
    else run_on.clear_match(state, clearance, readings, findings)
    else return :failed(findings)
  file = state.attachments.get(chosen.attachment_id) else panic("it was just found")
  if file.withdrawal is some(why) { return :answered(:withdrawn(chosen.target.text, why)) }
  :answered(:guessed(chosen))
}

// Returns all the files that count for or against a link. One search is enough, unless it would
// have a typo acted on. That's the weakest clear case, which a withdrawn namesake in any folder
// stops.
pub fn investigate(state: State, clearance: Audience, readings: Readings) -> Findings {
  // The second search spoils nothing that the first one promises.
  spec repaired = reading_choice.best_reading(state, clearance, readings)
  claim result.are_sound(state, clearance, readings)
  claim if repaired.size <= 1_024 {
    result.link == Name(repaired)
      and matching.has_exact(state, clearance, result.link, result.matches)
  } else {
    result.matches.is_empty()
  }

  claim if state.is_consistent() and repaired.size <= 1_024 {
    has_close(result.matches, true) or search.is_like_no_withdrawn(state, clearance, readings)
  }

  findings = search.find(state, clearance, readings)
  Findings { link, matches } = findings
  is_clear_typo = verdict.clear_match(link, matches)?.likeness is some(:one_typo)
  if not is_clear_typo { return findings }
  Findings { matches: matches + search.withdrawn_namesakes(state, clearance, link), link }
}
