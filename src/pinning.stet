// The routes with which editors tie links to files.
import error
import json { Json }
import server/http { Created, Reply, Request, Response }
import server/verbs { Verbs }
import ./access { Editor }
import ./address { Address, plain_link }
import ./names { numbers_of }
import ./pins { Pin, PinnedLink }
import ./reading_choice
import ./readings { Readings }
import ./search
import ./state { State, database }
import ./verdict

pub fn add_routes(edit router: http.Router<Text>) {
  router.read("GET /pins", list)
  router.write("POST /pins", create)
  router.write("DELETE /pins/:id", delete)
}

data PinView is Json { id: Text, link: Text, address: Text }
data PinList is Json { pins: List<PinView> }

fn view(state: State, link: Str, pin: Pin) -> PinView {
  file = state.attachments.get(pin.attachment_id) else panic("attachments are never removed")
  PinView { id: pin.id, link, address: file.address }
}

// The longest list takes too long to encode outside the read, where nothing else gets a turn.
fn list(_: Editor, request: Request) -> Response {
  database.read(request, state => {
    pins = state.pins.all_by(it => it.id).map(row => view(state, row.key(), row.value()))
    http.json(200, json.encode(PinList { pins }))
  })
}

data NewPin is Json { link: PinnedLink, address: Address, other_version: Bool = false }

fn create(editor: Editor, request: Request, new: NewPin) -> Response {
  database.write(request, editor.caller, (state, tx) => {
    pin = Pin { id: tx.new_id(), attachment_id: file_to_pin(state, new) }
    state.pins.insert(new.link, pin)
    Created(view(state, new.link, pin)).respond()
  })
}

// Returns the id of the file, or fails with the first refusal that applies. Editors are staff.
fn file_to_pin(state: State, new: NewPin) -> Text {
  (id, file) = error.found(state.readable_at(:staff, new.address))
  link = plain_link(new.link)
  if state.addresses.has(link) {
    fail error.conflict("that link is a file's address", code: "address_taken")
  }

  if not pins.spellings(state.pins, link).is_empty() {
    fail error.conflict("that link is pinned already", code: "already_exists")
  }

  readings = Readings(link)
  if verdict.has_withdrawn_rival(id, search.find(state, :staff, readings).matches) {
    fail error.conflict("that link resembles a withdrawn file", code: "matches_withdrawn")
  }

  repaired = reading_choice.best_reading(state, :staff, readings)
  error.check(
    new.other_version or numbers_of(repaired) == numbers_of(file.address),
    "the link's numbers aren't the file's, so this needs other_version",
    code: "changes_version",
  )
  id
}

fn delete(editor: Editor, request: Request, id: Str) -> Response {
  database.write(request, editor.caller, (state, _) => {
    (link, _) = error.found(state.pins.find(it => it.id, id))
    state.pins.remove(link)
    http.empty(204)
  })
}
