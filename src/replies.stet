// What a visitor is told when their link isn't a file's current address.
import json { Json }
import markup
import server/http { Request, Response }
import server/page
import ./state { Withdrawal }
import ./verdict { Match }

pub fn link_to(link: Str) -> Href {
  folder = link.strip_suffix("/") else return Href.append_path("/files", link)
  Href.on_this_site("{Href.append_path("/files", folder)}/") else panic("it's under /files/")
}

pub fn renamed(address: Str) -> Response { http.redirect(link_to(address), 301) }

// This is only temporary, since a later upload may take the address that was asked for.
pub fn rescued(address: Str) -> Response { http.redirect(link_to(address), 302) }

// Programs get JSON. Like the server's other errors, it has a code and a message.
data Gone is Json { error: Text, message: Text, address: Text, reason: Text, withdrawn_at: Moment }
data NotFound is Json { error: Text, message: Text, choices: List<Choice> }
pub data Choice { address: Text, url: Text, likeness: Text, withdrawn: Bool }

pub fn withdrawn(request: Request, address: Str, withdrawal: Withdrawal) -> Response {
  Withdrawal { reason, at } = withdrawal
  message = "This file has been withdrawn."
  if wants_page(request) {
    return notice(410, message, "<p><b>{address}</b></p><p>{reason}</p>")
  }

  body = Gone { error: "withdrawn", message, address, reason, withdrawn_at: at }
  http.json(410, json.encode(body)).header("vary", "accept")
}

// This is 404 and not 300, which download tools would take for the file itself.
pub fn not_found(request: Request, matches: [Match]) -> Response {
  message = "There's no file at this address."
  if wants_page(request) { return notice(404, message, choice_list(matches)) }
  body = NotFound { error: "not_found", message, choices: matches.map(choice) }
  http.json(404, json.encode(body)).header("vary", "accept")
}

pub fn choice(found: Match) -> Choice {
  // The target is what `lookup.resolve` vouches for, and not the address that matched.
  claim result.address == found.target.text and result.withdrawn == found.is_withdrawn
  claim before link_to(address) { address == found.target.text }

  address = found.target.text
  Choice {
    address,
    url: "{link_to(address)}",
    likeness: found.likeness.name,
    withdrawn: found.is_withdrawn,
  }
}

fn wants_page(request: Request) -> Bool {
  request.accepts(["application/json", "text/html"]) is some("text/html")
}

fn choice_list(matches: [Match]) -> Html {
  if matches.is_empty() {
    return "<p>Check that you have the whole link, and that you're signed in.</p>"
  }

  var items = List<Html>()
  for found in matches {
    note: Html = if found.is_withdrawn { " (withdrawn)" } else { "" }
    items.push("<li><a href='{link_to(found.target.text)}'>{found.target.text}</a>{note}</li>")
  }

  "<p>Did you mean:</p><ul>{items}</ul>"
}

fn notice(status: u16, title: Str, body: Html) -> Response {
  document: Html = """
    <!doctype html>
    <html lang="en">
    <meta charset="utf-8">
    <meta name="viewport" content="width=device-width">
    <title>{title}</title>
    <h1>{title}</h1>
    {body}
    </html>
    """
  page.html(status, document).header("vary", "accept")
}
