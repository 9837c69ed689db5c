// Decides whether the files that resemble a link make a clear case or a doubtful one.
import ./likeness { Likeness }
import ./names { Name }

const max_choices = 10

// A file that resembles the link. One file can have several, through its former addresses.
pub data Match {
  attachment_id: Text,
  address: Text,  // The one that resembles the link.
  target: Name,   // The one to send the visitor to.
  likeness: Likeness,
  is_convincing: Bool,
  loses_revision_letter: Bool,
  is_withdrawn: Bool,
}

// The match is convincing, all have the link's numbers, and any other file is live and fits less
// well. One typo only counts if it stands alone. The code finds some more cases clear than these.
pub spec fn is_clear(link: Name, matches: [Match], found: Match) -> Bool {
  found.is_convincing and every other in matches {
    is_no_rival = if other.attachment_id == found.attachment_id {
      Int(other.likeness) > Int(found.likeness)
        or (other.likeness == found.likeness and not other.loses_revision_letter)
    } else {
      Int(other.likeness) > Int(found.likeness)
        and not other.is_withdrawn
        and found.likeness is not :one_typo
    }

    is_no_rival and other.target.numbers == link.numbers
  }
}

// Returns the match that the link clearly meant, if there is one. It may be a withdrawn file.
pub fn clear_match(link: Name, matches: [Match]) -> Match? {
  claim if result is some(chosen) {
    matches.has(chosen) and chosen.is_convincing and chosen.target.numbers == link.numbers
  }

  // Another file that fits as well makes it doubtful.
  claim if result is some(chosen) {
    every other in matches {
      other.attachment_id == chosen.attachment_id or Int(other.likeness) > Int(chosen.likeness)
    }
  }

  // So does a withdrawn one that fits less well, unless all that it shares is its file name.
  claim if result is some(chosen) and not chosen.is_withdrawn {
    every other in matches {
      if other.is_withdrawn and other.likeness is not :moved {
        other.attachment_id == chosen.attachment_id
      }
    }
  }

  // So does a lost revision letter, in any address that fits as well.
  claim if result is some(chosen) {
    every other in matches {
      if other.loses_revision_letter { Int(other.likeness) > Int(chosen.likeness) }
    }
  }

  // A clear case is never doubted.
  claim every found in matches {
    if is_clear(link, matches, found) { result?.attachment_id == some(found.attachment_id) }
  }

  best = try matches.min_by(it => rank(it))
  if not best.is_convincing or best.target.numbers != link.numbers { return none }
  if matches.any(other => is_rival(link, best, other)) { return none }
  best
}

fn rank(candidate: Match) -> Int {
  2 * Int(candidate.likeness) + if candidate.is_convincing { 0 } else { 1 }
}

fn is_rival(link: Name, best: Match, other: Match) -> Bool {
  // One of the file's addresses may have in capitals a letter that another has in lower case.
  if other.attachment_id == best.attachment_id {
    return other.loses_revision_letter and other.likeness == best.likeness
  }

  Int(other.likeness) <= Int(best.likeness)
    or (best.likeness is :one_typo and not is_mere_namesake(link, best, other))
    or (other.is_withdrawn and other.likeness is not :moved and not best.is_withdrawn)
    // "setup-2" may be what's left of "setup-2.1".
    or not keeps_version(link, other)
}

// Every product may have a manual.pdf, which says nothing against a typo in one product's folder.
fn is_mere_namesake(link: Name, best: Match, other: Match) -> Bool {
  other.likeness is :moved
    and not other.is_withdrawn
    and Name(best.address).file_key() == link.file_key()
}

// A choice has the link's numbers. It may have more after the point where the link was cut off, or
// a digit where the link has a letter that looks like it.
fn keeps_version(link: Name, candidate: Match) -> Bool {
  claim result == is_same_version(link, candidate)

  numbers = candidate.target.numbers
  numbers == link.numbers
    or (candidate.likeness is :cut_off and numbers.first_items(link.numbers.size) == link.numbers)
    or candidate.target.shape == link.shape
}

// The rule for a choice as README.md words it. Claims use this and not `keeps_version`, so that a
// slip there can't change them too.
pub spec fn is_same_version(link: Name, choice: Match) -> Bool {
  (typed, offered) = (link.numbers, choice.target.numbers)
  if choice.target.shape == link.shape { return true }
  has_room = if choice.likeness is :cut_off {
    typed.size <= offered.size
  } else {
    typed.size == offered.size
  }

  has_room and every at in 0..typed.size { typed[at] == offered[at] }
}

// Each file of the right version is among the choices, unless there are ten already.
pub spec fn offers_all(link: Name, matches: [Match], offered: [Match]) -> Bool {
  offered.size == 10 or every found in matches {
    if is_same_version(link, found) {
      any choice in offered { choice.attachment_id == found.attachment_id }
    }
  }
}

// No withdrawn file but this one shares more than its file name with the link.
pub spec fn has_free_way(id: Str, matches: [Match]) -> Bool {
  every found in matches {
    if found.is_withdrawn and found.likeness is not :moved { found.attachment_id == id }
  }
}

// Returns whether another file that's withdrawn is close enough to stop a redirect to this one, by
// a pin or by run-on text.
pub fn has_withdrawn_rival(id: Str, matches: [Match]) -> Bool {
  claim result == not has_free_way(id, matches)

  matches.any(it => it.is_withdrawn and it.likeness is not :moved and it.attachment_id != id)
}

// Returns whether any file but this one would be among the choices.
pub fn offers_another(link: Name, matches: [Match], id: Str) -> Bool {
  matches.any(it => it.attachment_id != id and keeps_version(link, it))
}

// Returns the matches to offer, the likeliest first, and one for each file.
pub fn choices(link: Name, matches: [Match]) -> List<Match> {
  claim every choice in result { matches.has(choice) and is_same_version(link, choice) }
  claim offers_all(link, matches, result)

  eligible = matches.filter(it => keeps_version(link, it))
  var offered = List<Match>()
  ranked = eligible.sorted_by(it => (rank(it), it.target.text))
  for at, candidate in ranked {
    invariant offered.size <= max_choices
    invariant offered.size == max_choices or every earlier in ranked[..at] {
      any choice in offered { choice.attachment_id == earlier.attachment_id }
    }

    is_offered = offered.any(it => it.attachment_id == candidate.attachment_id)
    if not is_offered and offered.size < max_choices { offered.push(candidate) }
  }

  offered
}
