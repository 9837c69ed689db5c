// The routes with which writers manage files.
import error
import json { Json }
import server/attachments
import server/http { Created, Reply, Request }
import server/rules
import server/verbs { Verbs }
import ./access { Audience, Writer }
import ./address { Address }
import ./state { Attachment, database, MediaType }

const max_file_bytes = 256 << 20

pub fn add_routes(edit router: http.Router<Text>) {
  uploading = http.Options { max_body: max_file_bytes, stream_body: true, time_limit: 2h }
  router.with(uploading, group => { group.write_stream("POST /attachments", upload) })
}

data AttachmentView is Json {
  id: Text,
  address: Text,
  audience: Audience,
  media_type: Text,
  size: Int,
  sha256: Text,
}

fn view(id: Str, attachment: Attachment) -> AttachmentView {
  Attachment { address, audience, media_type, content } = attachment
  size = content.blob.size
  AttachmentView { id, address, audience, media_type, size, sha256: content.sha256 }
}

fn media_type_of(request: Request) -> MediaType {
  media_type = request.media_type() else "application/octet-stream"
  error.check_field("content-type", MediaType.of(media_type), "is too long")
}

// The audience has no default, so that nothing is made public by leaving it out.
data NewAttachment is http.Query { address: Address, audience: Audience }

fn upload(writer: Writer, edit out: http.Stream, request: Request, new: NewAttachment) {
  media_type = media_type_of(request)
  attachments.receive(
    request,
    rules.caller(writer.caller),
    database.upload_folder(),
    max_file_bytes,
    edit out,
    database,
    (state, tx) => {
      state.check_address(none, new.address)  // so that a long upload isn't sent in vain
      tx.user_id
    },
    (state, tx, content) => {
      id = tx.new_id()
      attachment = Attachment { address: new.address, audience: new.audience, media_type, content }
      state.save(id, attachment)
      Created(view(id, attachment)).respond()
    },
  )
}
