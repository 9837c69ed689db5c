// Steps for the tests that run the whole server on a simulated network, disk and clock.
import json
import server/scenarios { Reply, TestClient, anonymous, as_user }

pub const admin_settings: List<Str> = ["ADMIN_NAME=admin", "ADMIN_PASSWORD=admin password"]

fn enter(route: Str, name: Str) -> TestClient {
  as_user(name).with_login(anonymous().post(route, "name={name}&password={name}+password", :form))
}

pub fn sign_up(name: Str) -> TestClient { enter("/join", name) }

pub fn log_in(name: Str) -> TestClient { enter("/login", name) }

pub fn set_role(admin: TestClient, name: Str, role: Str) -> Reply {
  admin.put("/members/{name}/role", json.object().put("role", role).finish())
}

// Returns a new member who has this role, and is named after it.
pub fn member(role: Str) -> TestClient {
  client = sign_up(role)
  expect set_role(log_in("admin"), role, role).status() == 204
  client
}

// Uploads a file whose content names its first address.
pub fn try_upload(writer: TestClient, address: Str, audience: Str = "public") -> Reply {
  path = "/attachments?address={address.percent_encode()}&audience={audience}"
  writer.post(path, "content of {address}", :text)
}

// Returns the new attachment's id.
pub fn upload(writer: TestClient, address: Str, audience: Str = "public") -> Text {
  try_upload(writer, address, audience).text_at("id")
}

pub fn link_to(address: Str) -> Text {
  "/files/{address.split('/').map(part => part.percent_encode()).join("/")}"
}

pub fn rename(writer: TestClient, id: Str, address: Str) -> Reply {
  writer.patch("/attachments/{id}", json.object().put("address", address).finish())
}

pub fn withdraw(writer: TestClient, id: Str, reason: Str = "recalled") {
  body = json.object().put("reason", reason).finish()
  expect writer.put("/attachments/{id}/withdrawal", body).status() == 200
}

pub fn correct(editor: TestClient, from: Str, to: Str) -> Reply {
  editor.post("/corrections", json.object().put("from", from).put("to", to).finish())
}

pub fn pin(editor: TestClient, link: Str, address: Str, other_version: Bool = false) -> Reply {
  body = json.object().put("link", link).put("address", address)
  editor.post(
    "/pins",
    (if other_version { body.put("other_version", true) } else { body }).finish(),
  )
}

pub fn dismiss(editor: TestClient, link: Str) -> Reply {
  editor.post("/dismissals", json.object().put("link", link).finish())
}

pub fn dismiss_proposal(editor: TestClient, from: Str, to: Str) -> Reply {
  editor.post("/dismissals", json.object().put("from", from).put("to", to).finish())
}

// Returns a reply's status and its code, as in "409 address_taken".
pub fn refusal(reply: Reply) -> Text { "{reply.status()} {reply.text_at("error")}" }

// Returns a reply's status and where it leads, as in "301 /files/a.txt".
pub fn redirection(reply: Reply) -> Text { "{reply.status()} {reply.header("location")}" }

// Follows redirects as curl does. The simulated browser stops at a link that has a raw backslash.
pub fn follow(link: Str, client: TestClient = anonymous()) -> Reply {
  var reply = client.get(link)
  for _ in 0..3 {
    if reply.status() is 301 | 302 | 308 { reply = client.get(reply.header("location")) }
  }

  reply
}
