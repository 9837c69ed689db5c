// What a visitor is told when their link isn't a file's current address.
import json { Json }
import server/http { Response }
import ./state { Withdrawal }
import ./verdict { Match }

fn link_to(address: Str) -> Href { Href.append_path("/files", address) }

pub fn renamed(address: Str) -> Response { http.redirect(link_to(address), 301) }

// This is only temporary, since a later upload may take the address that was asked for.
pub fn guessed(address: Str) -> Response { http.redirect(link_to(address), 302) }

// Like the server's other errors, these have a code and a message.
data Gone is Json { error: Text, message: Text, address: Text, reason: Text, withdrawn_at: Moment }
data NotFound is Json { error: Text, message: Text, choices: List<Choice> }
data Choice { address: Text, url: Text, likeness: Text, withdrawn: Bool }

pub fn withdrawn(address: Str, withdrawal: Withdrawal) -> Response {
  Withdrawal { reason, at } = withdrawal
  message = "This file has been withdrawn."
  http.json(410, json.encode(Gone {
    error: "withdrawn",
    message,
    address,
    reason,
    withdrawn_at: at,
  }))
}

// This is 404 and not 300, which download tools would take for the file itself.
pub fn not_found(matches: [Match]) -> Response {
  choices = matches.map(it => Choice {
    address: it.target.text,
    url: "{link_to(it.target.text)}",
    likeness: it.likeness.name,
    withdrawn: it.is_withdrawn,
  })

  message = "There's no file at this address."
  http.json(404, json.encode(NotFound { error: "not_found", message, choices }))
}
