// The routes with which editors see failed requests, and manage prefix corrections.
import error
import json { Json }
import server/http { Created, Reply, Request, Response }
import server/verbs { Verbs }
import ./access { Audience, Editor }
import ./corrections { Correction, Folder }
import ./dismissals
import ./lookup
import ./misses { Miss }
import ./proposals { Example }
import ./replies { Choice }
import ./state { State, database }

pub fn add_routes(edit router: http.Router<Text>) {
  router.read("GET /corrections", list)
  router.write("POST /corrections", create)
  router.write("DELETE /corrections/:id", delete)

  // These search again for each of up to 10,000 links, and give way to downloads meanwhile.
  reporting = http.Options { time_limit: 10m, priority: :low }
  router.with(reporting, group => {
    group.read("GET /misses", list_misses)
    group.read("GET /proposals", list_proposals)
  })
}

const max_listed_misses = 200

data MissView { link: Text, clearance: Audience, requests: Int, choices: List<Choice> }
data MissList is Json { misses: List<MissView> }

fn list_misses(_: Editor, request: Request) -> MissList {
  now = Clock.now()
  MissList { misses: database.read(request, state => unsettled(state, state.misses.recent(now))) }
}

// Returns the commonest misses that aren't dismissed and would still fail, each with its choices.
fn unsettled(state: State, misses: [Miss]) -> List<MissView> {
  var shown = List<MissView>()
  for miss in misses.sorted_by(it => -it.requests) {
    Miss { link, clearance, requests } = miss
    if dismissals.has_link(state.dismissals, link) { continue }
    :not_found(matches) = lookup.resolve(state, clearance, link) else continue
    shown.push(MissView { link, clearance, requests, choices: matches.map(replies.choice) })
    if shown.size == max_listed_misses { break }
  }

  shown
}

// To accept one, an editor posts its `from` and `to` as a correction.
data ProposalView { from: Text, to: Text, requests: Int, examples: List<Example> }
data ProposalList is Json { proposals: List<ProposalView> }

fn list_proposals(_: Editor, request: Request) -> ProposalList {
  now = Clock.now()
  found = database.read(request, state => proposals.propose(state, state.misses.recent(now)))
  ProposalList {
    proposals: found.map(it => ProposalView {
      from: it.correction.from,
      to: it.correction.to,
      requests: it.requests,
      examples: it.examples,
    }),
  }
}

data CorrectionView is Json { id: Text, from: Text, to: Text }
data CorrectionList is Json { corrections: List<CorrectionView> }

fn list(_: Editor, request: Request) -> CorrectionList {
  rows = database.read(request, state => state.corrections.all().to_list())
  CorrectionList {
    corrections: rows.map(((id, it)) => CorrectionView { id, from: it.from, to: it.to }),
  }
}

data NewCorrection is Json { from: Folder, to: Folder }

fn create(editor: Editor, request: Request, new: NewCorrection) -> Response {
  correction = Correction { from: new.from, to: new.to }
  rewrite = correction.rewrite()
  error.check(rewrite.from != rewrite.to, "those are the same folder", code: "same_folder")
  error.check(
    correction.keeps_numbers(),
    "a correction can't change a number",
    code: "changes_version",
  )
  database.write(request, editor.caller, (state, tx) => {
    if corrections.has_rewrite(state.corrections, rewrite) {
      fail error.conflict("that correction already applies", code: "already_exists")
    }

    id = tx.new_id()
    state.corrections.insert(id, correction)
    Created(CorrectionView { id, from: new.from, to: new.to }).respond()
  })
}

fn delete(editor: Editor, request: Request, id: Str) -> Response {
  database.write(request, editor.caller, (state, _) => {
    if not state.corrections.has(id) { fail error.not_found() }
    state.corrections.remove(id)
    http.empty(204)
  })
}
