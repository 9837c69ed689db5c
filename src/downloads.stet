// The route that download links lead to.
import server/attachments
import server/http { IfSignedIn, Request }
import server/saved_state
import server/verbs { Verbs }
import ./access
import ./address { file_name }
import ./lookup { Answer }
import ./misses { Miss }
import ./replies
import ./state { State, database }
import ./tally { Tally }

// Replaced content is deleted at once, which may be after a download's read and before it has
// opened the file. It then has to read again.
const max_attempts = 5

pub fn add_routes(edit router: http.Router<Text>) { router.stream("GET /files/*", download) }

fn download(visitor: IfSignedIn<Text>, edit out: http.Stream, link: http.Rest, request: Request) {
  // It asks about this link, for this visitor, and sends the answer that it reads.
  claim before lookup.resolve(_, clearance, asked) {
    clearance == access.clearance_of(visitor) and asked == link.text
  }

  claim before send_answer(_, answer, _) {
    last saved_state.Database<State>.read<Answer>(_, _, _) returned read and identical(read, answer)
  }

  clearance = access.clearance_of(visitor)
  for attempt in 1..=max_attempts {
    answer = database.read(request, state => lookup.resolve(state, clearance, link.text))
    if answer is :not_found(_) { Tally.add(Miss { link: link.text, clearance, requests: 1 }) }
    send_answer(request, answer, edit out) catch failure {
      if failure.status == 503 and out.status() == 0 and attempt < max_attempts { continue }
      fail failure
    }

    return
  }
}

fn send_answer(request: Request, answer: Answer, edit out: http.Stream) {
  // Content is only sent if the answer is a file, and it's that file's.
  claim before attachments.send(_, _, content, media_type, _, _) {
    answer is :file(found) and identical(content, found.content) and media_type == found.media_type
  }

  // A redirect leads to the answer's address, and is only permanent after a rename.
  claim before http.redirect(to, status) {
    match answer {
      :renamed(address) => status == 301 and identical(to, replies.link_to(address))
      :pinned(address) => status == 302 and identical(to, replies.link_to(address))
      :guessed(chosen) => status == 302 and identical(to, replies.link_to(chosen.target.text))
      :file(_) | :withdrawn(_, _) | :not_found(_) => false
    }
  }

  // A notice is made from the answer, and from nothing else that's stored.
  claim before replies.withdrawn(_, address, told) { identical(answer, :withdrawn(address, told)) }
  claim before replies.not_found(_, choices) { answer is :not_found(found) and found == choices }

  // Each other answer is sent, with its own status.
  claim before http.Stream.send(_, response) {
    match answer {
      :file(_) => true
      :renamed(_) => response.status == 301
      :pinned(_) | :guessed(_) => response.status == 302
      :withdrawn(_, _) => response.status == 410
      :not_found(_) => response.status == 404
    }
  }

  claim if succeeds {
    if answer is :file(_) { attachments.send called } else { http.Stream.send called }
  }

  match answer {
    :file(found) => {
      (folder, name) = (database.upload_folder(), file_name(found.address))
      attachments.send(request, folder, found.content, found.media_type, name, edit out)
    }
    :renamed(address) => out.send(replies.renamed(address))
    :withdrawn(address, withdrawal) => out.send(replies.withdrawn(request, address, withdrawal))
    :pinned(address) => out.send(replies.rescued(address))
    :guessed(chosen) => out.send(replies.rescued(chosen.target.text))
    :not_found(choices) => out.send(replies.not_found(request, choices))
  }
}
