// The rules that `lookup.resolve` is proved to keep, by subject. Each is about one answer to one
// link, and none of this runs. README.md says the same in a user's words.
import ./access { Audience, may_read }
import ./address { plain_link }
import ./lookup { Answer }
import ./matching { is_readable_as, is_sound }
import ./names { Name, numbers_of }
import ./pin_choice
import ./pins { is_same_link }
import ./readings { Readings }
import ./run_on
import ./state { Attachment, State }
import ./verdict { Match, is_clear, is_same_version }

// What the caller may see

// Nothing is suggested or reported that the caller can't read, and no guess or pin redirects to a
// withdrawn file.
pub spec fn is_readable_and_true(answer: Answer, state: State, clearance: Audience) -> Bool {
  match answer {
    :guessed(chosen) => is_sound(state, clearance, chosen) and not chosen.is_withdrawn
    :not_found(choices) => every choice in choices { is_sound(state, clearance, choice) }
    :withdrawn(address, told) => any id: Text {
      is_readable_as(state, clearance, id, address)
        and state.attachments.row(id)?.withdrawal == some(told)
    }
    :pinned(address) => any id: Text {
      state.attachments.row(id) is some(file)
        and file.address == address
        and may_read(clearance, file.audience)
        and file.withdrawal is none
    }
    :file(_) | :renamed(_) => true
  }
}

// No answer has a name that its file only had while the caller couldn't read it, unless they sent
// the whole of it.
pub spec fn has_no_private_name(
  answer: Answer,
  state: State,
  clearance: Audience,
  link: Str,
  readings: Readings,
  fronts: [Text],
) -> Bool {
  match answer {
    :file(found) => found.address == link
    :renamed(address) | :pinned(address) => state.could_see(clearance, address)
    :withdrawn(address, _) => address == link
      or state.could_see(clearance, address)
      or readings.texts.has(address)
      or fronts.has(address)
    :guessed(chosen) => state.could_see(clearance, chosen.target.text)
      or readings.texts.has(chosen.target.text)
      or fronts.has(chosen.target.text)
    :not_found(choices) => every choice in choices {
      state.could_see(clearance, choice.target.text) or readings.texts.has(choice.target.text)
    }
  }
}

// Addresses

// An exact address, current or former, gets its own file or nothing.
pub spec fn exact_address_wins(
  answer: Answer,
  state: State,
  clearance: Audience,
  link: Str,
) -> Bool {
  match state.file_at(link) {
    none => answer is not :file(_) | :renamed(_)
    some(stored) if not may_read(clearance, stored.audience) => answer is :not_found(_)
    some(stored) if stored.withdrawal is some(why) => answer is :withdrawn(_, told) and told == why
    some(stored) if stored.address == link => answer is :file(sent) and identical(sent, stored)
    some(stored) => answer is :renamed(address) and address == stored.address
  }
}

// Whoever follows a redirect or a choice arrives at an exact address of the file that was meant.
pub spec fn leads_to_own_address(answer: Answer, state: State, link: Str) -> Bool {
  match answer {
    :renamed(address) => state.id_at(address) == state.id_at(link)
    :guessed(chosen) => state.id_at(chosen.target.text) == some(chosen.attachment_id)
    :not_found(choices) => every choice in choices {
      state.id_at(choice.target.text) == some(choice.attachment_id)
    }
    :file(_) | :withdrawn(_, _) | :pinned(_) => true
  }
}

// Versions

// Whatever is guessed or offered has the version that the link has, once its damage is undone.
pub spec fn keeps_version(
  answer: Answer,
  state: State,
  clearance: Audience,
  link: Str,
  readings: Readings,
  repaired: Name,
  fronts: [Text],
) -> Bool {
  match answer {
    :guessed(chosen) => numbers_of(chosen.target.text) == numbers_of(repaired.text)
      or has_version_in_front(readings, fronts, chosen.target.text)
    :withdrawn(address, _) => address == link
      or numbers_of(address) == numbers_of(repaired.text)
      or has_version_in_front(readings, fronts, address)
      or is_pinned(state, clearance, readings, address)
    :not_found(choices) => every choice in choices { is_same_version(repaired, choice) }
    :file(_) | :renamed(_) | :pinned(_) => true
  }
}

// The address has the numbers of what stands in front of some run-on text, which adds none.
spec fn has_version_in_front(readings: Readings, fronts: [Text], address: Str) -> Bool {
  any front in fronts {
    numbers_of(address) == numbers_of(front) and run_on.has_no_other_number(readings, front)
  }
}

// Rivals and withdrawn files

// No other file that was found fits as well as a guess, and none that's close is withdrawn.
pub spec fn has_no_rival(chosen: Match, matches: [Match]) -> Bool {
  every other in matches {
    if other.attachment_id != chosen.attachment_id {
      Int(other.likeness) > Int(chosen.likeness)
        and (not other.is_withdrawn or other.likeness is :moved)
    }
  }
}

// Pins

// Extra slashes aside, one of these readings is no address, and is pinned to the readable file
// that's now at `address`. So a pin is only reached by a repair, and never by a search.
pub spec fn is_pinned(state: State, clearance: Audience, readings: Readings, address: Str) -> Bool {
  any reading in readings.texts {
    state.seen_at(clearance, plain_link(reading)) is none and any spelling: Text {
      is_same_link(spelling, reading)
        and state.pinned_at(clearance, spelling) is some((_, file))
        and file.address == address
    }
  }
}

// A pinned link gets its file, unless another that's close is withdrawn. Even then it's never
// redirected elsewhere.
pub spec fn follows_first_pin(
  answer: Answer,
  state: State,
  clearance: Audience,
  link: Str,
  matches: [Match],
) -> Bool {
  every spelling: Text {
    if pin_choice.is_first_pin(state, clearance, link, spelling)
        and state.pinned_at(clearance, spelling) is some((id, file)) {
      if verdict.has_free_way(id, matches) {
        is_pin_to(answer, file)
      } else {
        answer is :withdrawn(_, _) | :not_found(_)
      }
    }
  }
}

// The answer is this file's current address, or its withdrawal.
pub spec fn is_pin_to(answer: Answer, file: Attachment) -> Bool {
  match file.withdrawal {
    some(why) => answer is :withdrawn(address, told) and address == file.address and told == why
    none => answer is :pinned(address) and address == file.address
  }
}

// Broken links are rescued

// Unless a pin answers it, a clear case is redirected or reported as withdrawn.
pub spec fn acts_on_clear_case(
  answer: Answer,
  state: State,
  clearance: Audience,
  readings: Readings,
  repaired: Name,
  matches: [Match],
) -> Bool {
  every found in matches {
    if is_clear(repaired, matches, found) {
      match answer {
        :guessed(chosen) => chosen.attachment_id == found.attachment_id
        :withdrawn(address, told) => state.attachments.row(found.attachment_id)?.withdrawal
            == some(told)
          or is_pinned(state, clearance, readings, address)
        :pinned(_) => true
        else => false
      }
    }
  }
}

// A link that's a readable file's address once it's repaired leads to no other, unless by a pin,
// and to no dead end.
pub spec fn reaches_repaired_address(
  answer: Answer,
  state: State,
  clearance: Audience,
  readings: Readings,
  repaired: Name,
) -> Bool {
  meant = state.file_at(repaired.text) else return true
  not may_read(clearance, meant.audience) or match answer {
    :guessed(chosen) => state.id_at(repaired.text) == some(chosen.attachment_id)
    :withdrawn(address, told) =>
      meant.withdrawal == some(told) or is_pinned(state, clearance, readings, address)
    :pinned(_) => true
    :not_found(choices) => not choices.is_empty()
    :file(_) | :renamed(_) => false
  }
}

// Run-on text

// The answer is this very match, or its file's withdrawal.
pub spec fn is_guess_at(answer: Answer, state: State, found: Match) -> Bool {
  match state.attachments.row(found.attachment_id)?.withdrawal {
    some(why) =>
      answer is :withdrawn(address, told) and address == found.target.text and told == why
    none => answer is :guessed(chosen) and chosen == found
  }
}

// The link keeps its choices, or gets the file of an address that's in front of run-on text. It
// then begins with no longer address, and had no other file among those choices.
pub spec fn keeps_choices_or_drops_text(
  answer: Answer,
  state: State,
  clearance: Audience,
  readings: Readings,
  fronts: [Text],
  choices: [Match],
) -> Bool {
  if answer is :not_found(offered) { return offered == choices }
  any front in fronts {
    state.seen_at(clearance, front) is some((id, file))
      and (every other in fronts {
        state.seen_at(clearance, other) is none or other.size <= front.size
      })
      and run_on.is_longest(state, clearance, readings, front)
      and (every choice in choices { choice.attachment_id == id })
      and match answer {
        :guessed(chosen) => chosen.attachment_id == id
        :withdrawn(_, told) => file.withdrawal == some(told)
        else => false
      }
  }
}
