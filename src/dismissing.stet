// The routes with which editors dismiss failed links and proposals.
import error
import json { Json }
import server/http { Created, Reply, Request, Response }
import server/verbs { Verbs }
import ./access { Editor }
import ./corrections { Correction, Folder }
import ./dismissals { Dismissal, FailedLink }
import ./state { database }

pub fn add_routes(edit router: http.Router<Text>) {
  router.read("GET /dismissals", list)
  router.write("POST /dismissals", create)
  router.write("DELETE /dismissals/:id", delete)
}

data DismissalView is Json { id: Text, link: Text? = none, from: Text? = none, to: Text? = none }
data DismissalList is Json { dismissals: List<DismissalView> }

fn view(id: Str, dismissal: Dismissal) -> DismissalView {
  match dismissal {
    :link(link) => DismissalView { id, link }
    :correction(correction) => DismissalView { id, from: correction.from, to: correction.to }
  }
}

// The longest list takes too long to encode outside the read, where nothing else gets a turn.
fn list(_: Editor, request: Request) -> Response {
  database.read(request, state => {
    views = state.dismissals.all().map(row => view(row.key(), row.value()))
    http.json(200, json.encode(DismissalList { dismissals: views }))
  })
}

data NewDismissal is Json { link: FailedLink?, from: Folder?, to: Folder? }

fn create(editor: Editor, request: Request, new: NewDismissal) -> Response {
  dismissal: Dismissal = match (new.link, new.from, new.to) {
    (some(link), none, none) => :link(link)
    (none, some(from), some(to)) => :correction(Correction { from, to })
    else => fail error.bad_request("send either a link, or a proposal's from and to")
  }

  database.write(request, editor.caller, (state, tx) => {
    if dismissals.has(state.dismissals, dismissal) {
      fail error.conflict("that's dismissed already", code: "already_exists")
    }

    id = tx.new_id()
    state.dismissals.insert(id, dismissal)
    Created(view(id, dismissal)).respond()
  })
}

fn delete(editor: Editor, request: Request, id: Str) -> Response {
  database.write(request, editor.caller, (state, _) => {
    if not state.dismissals.has(id) { fail error.not_found() }
    state.dismissals.remove(id)
    http.empty(204)
  })
}
