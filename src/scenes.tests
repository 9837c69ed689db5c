// Steps for the tests that run the whole server on a simulated network, disk and clock.
import json
import server/scenarios { Reply, TestClient, anonymous, as_user, wait }
import ./main

pub fn with_server(scene: fn()) {
  scenarios.run(main.main, settings: ["ADMIN_NAME=admin", "ADMIN_PASSWORD=admin password"], scene)
}

fn enter(route: Str, name: Str) -> TestClient {
  as_user(name).with_login(anonymous().post(route, "name={name}&password={name}+password", :form))
}

pub fn sign_up(name: Str) -> TestClient { enter("/join", name) }

pub fn log_in(name: Str) -> TestClient { enter("/login", name) }

pub fn set_role(admin: TestClient, name: Str, role: Str) -> Reply {
  admin.put("/members/{name}/role", json.object().put("role", role).finish())
}

// Returns a new member who has this role, and is named after it.
pub fn member(role: Str) -> TestClient {
  client = sign_up(role)
  expect set_role(log_in("admin"), role, role).status() == 204
  client
}

// Uploads a file whose content names its first address.
pub fn try_upload(writer: TestClient, address: Str, audience: Str = "public") -> Reply {
  path = "/attachments?address={address.percent_encode()}&audience={audience}"
  writer.post(path, "content of {address}", :text)
}

// Returns the new attachment's id.
pub fn upload(writer: TestClient, address: Str, audience: Str = "public") -> Text {
  try_upload(writer, address, audience).text_at("id")
}

pub fn link_to(address: Str) -> Text {
  "/files/{address.split('/').map(part => part.percent_encode()).join("/")}"
}

pub fn rename(writer: TestClient, id: Str, address: Str) -> Reply {
  writer.patch("/attachments/{id}", json.object().put("address", address).finish())
}

pub fn set_audience(writer: TestClient, id: Str, audience: Str) {
  body = json.object().put("audience", audience).finish()
  expect writer.patch("/attachments/{id}", body).status() == 200
}

pub fn withdraw(writer: TestClient, id: Str, reason: Str = "recalled") {
  body = json.object().put("reason", reason).finish()
  expect writer.put("/attachments/{id}/withdrawal", body).status() == 200
}

pub fn correct(editor: TestClient, from: Str, to: Str) -> Reply {
  editor.post("/corrections", json.object().put("from", from).put("to", to).finish())
}

pub fn pin(editor: TestClient, link: Str, address: Str, other_version: Bool = false) -> Reply {
  body = json.object().put("link", link).put("address", address)
  editor.post(
    "/pins",
    (if other_version { body.put("other_version", true) } else { body }).finish(),
  )
}

pub fn dismiss(editor: TestClient, link: Str) -> Reply {
  editor.post("/dismissals", json.object().put("link", link).finish())
}

pub fn dismiss_proposal(editor: TestClient, from: Str, to: Str) -> Reply {
  editor.post("/dismissals", json.object().put("from", from).put("to", to).finish())
}

// Returns a reply's status and its code, as in "409 address_taken".
pub fn refusal(reply: Reply) -> Text { "{reply.status()} {reply.text_at("error")}" }

// Returns a reply's status and where it leads, as in "301 /files/a.txt".
pub fn redirection(reply: Reply) -> Text { "{reply.status()} {reply.header("location")}" }

// Follows redirects as curl does. The simulated browser stops at a link that has a raw backslash.
pub fn follow(link: Str, client: TestClient = anonymous()) -> Reply {
  var reply = client.get(link)
  for _ in 0..3 {
    if reply.status() is 301 | 302 | 308 { reply = client.get(reply.header("location")) }
  }

  reply
}

// Returns the status of a link under /files/, and the addresses that the reply names. A space is
// sent as %20, and the rest as it's written.
pub fn told(link: Str, client: TestClient = anonymous()) -> Text {
  reply = client.get("/files/{link.replace(" ", "%20")}")
  match reply.status() {
    301 | 302 => "{reply.status()} {reply.header("location").trim_prefix("/files/")}"
    404 => {
      count = reply.int_at("choices.size")
      "404 [{List.filled_by(count, at => reply.text_at("choices.{at}.address")).join(" ")}]"
    }
    410 => "410 {reply.text_at("address")}"
    status => "{status}"
  }
}

// Waits for the counts to be saved, and returns each failed link with its audience and its count.
pub fn listed(editor: TestClient) -> List<Text> {
  wait(5s)
  reply = editor.get("/misses")
  List.filled_by(reply.int_at("misses.size"), at => {
    (link, clearance) = (reply.text_at("misses.{at}.link"), reply.text_at("misses.{at}.clearance"))
    "{link} {clearance} {reply.int_at("misses.{at}.requests")}"
  })
}

// Returns each proposal with its count, as in "manuals/>guides/ 5".
pub fn proposed(editor: TestClient) -> List<Text> {
  reply = editor.get("/proposals")
  List.filled_by(reply.int_at("proposals.size"), at => {
    (from, to) = (reply.text_at("proposals.{at}.from"), reply.text_at("proposals.{at}.to"))
    "{from}>{to} {reply.int_at("proposals.{at}.requests")}"
  })
}
