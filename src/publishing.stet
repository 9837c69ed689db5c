// The routes with which writers manage files.
import error
import json { Json }
import server/attachments
import server/http { Created, Reply, Request, Response }
import server/rules
import server/verbs { Verbs }
import ./access { Audience, Writer }
import ./address { NewAddress }
import ./state { Attachment, database, MediaType, Reason, State, Withdrawal }

const max_file_bytes = 256 << 20

pub fn add_routes(edit router: http.Router<Text>) {
  router.read("GET /attachments", list)
  router.read("GET /attachments/:id", show)
  router.write("PATCH /attachments/:id", update)
  router.write("PUT /attachments/:id/withdrawal", withdraw)
  router.write("DELETE /attachments/:id/withdrawal", restore)

  uploading = http.Options { max_body: max_file_bytes, stream_body: true, time_limit: 2h }
  router.with(uploading, group => {
    group.write_stream("POST /attachments", upload)
    group.write_stream("PUT /attachments/:id/content", replace_content)
  })
}

data AttachmentView is Json {
  id: Text,
  address: Text,
  former_addresses: List<Text>,
  audience: Audience,
  media_type: Text,
  size: Int,
  sha256: Text,
  withdrawal: WithdrawalView?,
}

data WithdrawalView { reason: Text, at: Moment }

// Fails with 404 if there's no such attachment.
fn view(state: State, id: Str) -> AttachmentView {
  Attachment { address, audience, media_type, content, withdrawal } =
    error.found(state.attachments.get(id))
  former_addresses = state.addresses_of(id).filter(other => other != address)
  (size, sha256) = (content.blob.size, content.sha256)
  AttachmentView {
    id,
    address,
    former_addresses,
    audience,
    media_type,
    size,
    sha256,
    withdrawal: withdrawal.map(it => WithdrawalView { reason: it.reason, at: it.at }),
  }
}

type PageSize = Int where 1 <= it <= 200
data WantedPage is http.Query { from: Text = "", limit: PageSize = 50 }
data AttachmentPage is Json { attachments: List<AttachmentView>, next: Text? }

fn list(_: Writer, request: Request, wanted: WantedPage) -> AttachmentPage {
  database.read(request, state => {
    page = state.attachments.all().page(wanted.from, wanted.limit, (id, _) => view(state, id))
    AttachmentPage { attachments: page.items, next: page.next }
  })
}

fn show(_: Writer, request: Request, id: Str) -> AttachmentView {
  database.read(request, state => view(state, id))
}

fn media_type_of(request: Request) -> MediaType {
  media_type = request.media_type() else "application/octet-stream"
  error.check_field("content-type", MediaType.of(media_type), "is too long")
}

// The audience has no default, so that nothing is made public by leaving it out.
data NewAttachment is http.Query { address: NewAddress, audience: Audience }

fn upload(writer: Writer, edit out: http.Stream, request: Request, new: NewAttachment) {
  media_type = media_type_of(request)
  attachments.receive(
    request,
    rules.caller(writer.caller),
    database.upload_folder(),
    max_file_bytes,
    edit out,
    database,
    (state, tx) => {
      state.check_address(none, new.address)  // so that a long upload isn't sent in vain
      tx.user_id
    },
    (state, tx, content) => {
      id = tx.new_id()
      attachment = Attachment { address: new.address, audience: new.audience, media_type, content }
      state.save(id, attachment)
      Created(view(state, id)).respond()
    },
  )
}

// Edits an attachment, and returns the response that shows it as it now is.
fn change(edit state: State, id: Str, make_edit: fn(edit Attachment)) -> Response {
  var attachment = error.found(state.attachments.get(id))
  make_edit(edit attachment)
  state.save(id, attachment)
  http.json_of(200, view(state, id))
}

fn replace_content(writer: Writer, edit out: http.Stream, request: Request, id: Str) {
  media_type = media_type_of(request)
  attachments.receive(
    request,
    rules.caller(writer.caller),
    database.upload_folder(),
    max_file_bytes,
    edit out,
    database,
    (state, tx) => if state.attachments.has(id) { tx.user_id } else { fail error.not_found() },
    (state, _, content) => change(edit state, id, attachment => {
      attachment.content = content
      attachment.media_type = media_type
    }),
  )
}

data Changes is Json { address: NewAddress?, audience: Audience? }

fn update(writer: Writer, request: Request, id: Str, changes: Changes) -> Response {
  database.write(request, writer.caller, (state, _) => change(edit state, id, attachment => {
    if changes.address is some(address) { attachment.address = address }
    if changes.audience is some(audience) { attachment.audience = audience }
  }))
}

data NewWithdrawal is Json { reason: Reason }

// Withdrawing a file again rewords the reason, and keeps the date.
fn withdraw(writer: Writer, request: Request, id: Str, new: NewWithdrawal) -> Response {
  database.write(request, writer.caller, (state, tx) => change(edit state, id, attachment => {
    attachment.withdrawal = Withdrawal {
      reason: new.reason,
      at: attachment.withdrawal?.at else tx.now,
    }
  }))
}

fn restore(writer: Writer, request: Request, id: Str) -> Response {
  database.write(request, writer.caller, (state, _) => {
    change(edit state, id, attachment => { attachment.withdrawal = none })
  })
}
