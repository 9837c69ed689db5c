// Turns recurring failures into proposed corrections. Each failure nominates the corrections that
// would lead it to a file of the same name. The most popular are then tried on every failure.
import ./access { Audience }
import ./corrections { Correction, Folder, Rewrite }
import ./dismissals
import ./leads
import ./lookup
import ./matching { follow, is_sound }
import ./misses { Miss }
import ./names { Name }
import ./readings { Readings }
import ./search
import ./state { State }
import ./verdict { Match }

const max_nominees = 100
const max_proposals = 20
const max_examples = 3

// One request isn't a recurring mistake.
const min_requests = 2

pub data Example { link: Text, address: Text }

// What the correction would rescue if it alone were added.
pub data Proposal { correction: Correction, requests: Int = 0, examples: List<Example> = [] }

// A miss that would still fail today, and its link without the damage. That's kept as text, since
// the forms of 10,000 long names wouldn't fit in a request's memory.
data Failure { miss: Miss, repaired: Text }

// One link's folder may be nominated once for each namesake, so folders and their keys are kept
// once, and referred to by position.
type Ballot {
  folders: Set<Folder> = Set(),
  keys: Set<Text> = Set(),
  nominees: Map<(Int, Int), Nominee> = Map(),  // by the keys of their folders
}

data Nominee { from: Int, to: Int, votes: Int = 0 }

fn Ballot.vote(edit self, rewrite: Rewrite, correction: Correction, votes: Int) {
  pair = (position_in(edit @keys, rewrite.from), position_in(edit @keys, rewrite.to))
  nominee = Nominee {
    from: position_in(edit @folders, correction.from),
    to: position_in(edit @folders, correction.to),
  }

  @nominees.get_or_insert(pair, nominee).votes += votes
}

fn position_in<K: Key + Copy + Owned>(edit set: Set<K>, item: K) -> Int {
  set.add(item)
  set.position(item) else panic("it was just added")
}

fn Ballot.most_popular(self) -> List<Correction> {
  ranked = @nominees.values().sorted_by(it => -it.votes)
  ranked.first_items(max_nominees)
    .map(it => Correction { from: @folders.key_at(it.from), to: @folders.key_at(it.to) })
}

// Returns those that would rescue the most requests first.
pub fn propose(state: State, misses: [Miss]) -> List<Proposal> {
  var failures = List<Failure>(), ballot = Ballot {}
  for miss in misses.sorted_by(it => -it.requests) {
    // No correction can rescue an exact address, even a hidden file's.
    if state.addresses.has(miss.link) { continue }
    if dismissals.has_link(state.dismissals, miss.link) { continue }
    :failed(findings) = lookup.rescue(state, miss.clearance, miss.link) else continue
    failures.push(Failure { miss, repaired: findings.link.text })
    for rewrite, correction in nominated_by(findings.link, findings.matches) {
      if corrections.has_rewrite(state.corrections, rewrite) { continue }
      if dismissals.has_rewrite(state.dismissals, rewrite) { continue }
      ballot.vote(rewrite, correction, miss.requests)
    }
  }

  popular = ballot.most_popular()
  var proposals = try_out(state, popular, failures).filter(it => it.requests >= min_requests)
  proposals.sort_by(it => (-it.requests, it.correction.from[..], it.correction.to[..]))
  proposals.truncate(max_proposals)
  proposals
}

fn nominated_by(link: Name, matches: [Match]) -> Map<Rewrite, Correction> {
  var nominated = Map<Rewrite, Correction>()
  for found in matches {
    if not found.is_withdrawn and correction_between(link.text, found.address) is some(correction) {
      nominated[correction.rewrite()] = correction
    }
  }

  nominated
}

// Returns the shortest correction that turns the link into the address, since that covers the most
// other links too.
fn correction_between(link: Str, address: Str) -> Correction? {
  var typed = link.split('/').list(), meant = address.split('/').list(), shared = 0
  while typed.last() is some(a) and meant.last() is some(b) and Name(a).key == Name(b).key {
    _ = (typed.pop(), meant.pop())
    shared += 1
  }

  if shared == 0 or (typed.is_empty() and meant.is_empty()) { return none }
  correction = Correction { from: try folder_of(typed), to: try folder_of(meant) }
  if correction.keeps_numbers() { correction } else { none }
}

fn folder_of(parts: [Str]) -> Folder? { Folder.of(parts.map(part => "{part}/").join("")) }

// Decides each failure as a download would, if one of the candidates had been added.
fn try_out(state: State, candidates: [Correction], failures: [Failure]) -> List<Proposal> {
  rewrites = candidates.map(it => it.rewrite())
  var proposals = candidates.map(correction => Proposal { correction })
  for failure in failures {
    (miss, link) = (failure.miss, Name(failure.repaired))
    gains = rewrites.map(it => corrected_matches(state, miss.clearance, link, it))
    if gains.all(it => it.is_empty()) { continue }

    readings = Readings(miss.link)
    matches = lookup.investigate(state, miss.clearance, readings).matches
    doubts = corrected_doubts(state, miss.clearance, readings, link, rewrites)
    for at, gained in gains {
      if gained.is_empty() { continue }
      chosen = verdict.clear_match(link, matches + gained + doubts[at]) else continue
      if not chosen.is_withdrawn { proposals[at].add_rescue(miss, chosen.target.text) }
    }
  }

  proposals
}

// Returns the files that one correction leads this link to.
fn corrected_matches(
  state: State,
  clearance: Audience,
  link: Name,
  rewrite: Rewrite,
) -> List<Match> {
  claim every found in result { is_sound(state, clearance, found) }

  follow(state, clearance, link, leads.corrected(state.addresses, clearance, link, rewrite))
}

// Returns the withdrawn files that each of these corrections leads the link's other readings to.
fn corrected_doubts(
  state: State,
  clearance: Audience,
  readings: Readings,
  link: Name,
  rewrites: [Rewrite],
) -> List<List<Match>> {
  others = search.other_readings(readings, link.text).map(reading => Name(reading))
  rewrites.map(rewrite => {
    all = others.flat_map(
      other => leads.corrected_doubts(state.addresses, clearance, other, rewrite)
    )
    follow(state, clearance, link, all)
  })
}

fn Proposal.add_rescue(edit self, miss: Miss, address: Str) {
  @requests += miss.requests
  if @examples.size < max_examples { @examples.push_unique(Example { link: miss.link, address }) }
}
