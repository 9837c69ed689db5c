// The route that download links lead to.
import server/attachments
import server/http { IfSignedIn, Request }
import server/verbs { Verbs }
import ./access
import ./address { file_name }
import ./lookup
import ./misses { Miss }
import ./replies
import ./state { database }
import ./tally { Tally }

pub fn add_routes(edit router: http.Router<Text>) { router.stream("GET /files/*", download) }

fn download(visitor: IfSignedIn<Text>, edit out: http.Stream, link: http.Rest, request: Request) {
  clearance = access.clearance_of(visitor)
  match database.read(request, state => lookup.resolve(state, clearance, link.text)) {
    :file(found) => {
      (folder, name) = (database.upload_folder(), file_name(found.address))
      attachments.send(request, folder, found.content, found.media_type, name, edit out)
    }
    :renamed(address) => out.send(replies.renamed(address))
    :withdrawn(address, withdrawal) => out.send(replies.withdrawn(request, address, withdrawal))
    :guessed(chosen) => out.send(replies.guessed(chosen.target.text))
    :not_found(choices) => {
      Tally.add(Miss { link: link.text, clearance, requests: 1 })
      out.send(replies.not_found(request, choices))
    }
  }
}
