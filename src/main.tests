// Tests of all the routes at once. Those on each subject are in src/scenes/.
import json
import tasks
import server/access_test { Customer }
import server/request_search
import server/scenarios {
  TestClient, anonymous, power_loss, send_sigterm, set_disk_fault, start, wait,
}
import ./access { Audience }
import ./scenes {
  correct, dismiss, dismiss_proposal, follow, link_to, listed, log_in, member, pin, proposed,
  redirection, refusal, rename, set_audience, set_role, sign_up, told, try_upload, upload,
  with_server, withdraw,
}

with scenarios

test "a correction redirects a folder's links until it's deleted" {
  with_server(() => {
    editor = member("editor")
    _ = upload(editor, "guides/setup.pdf")
    id = correct(editor, "manuals/", "guides/").text_at("id")
    expect redirection(anonymous().get("/files/manuals/setup.pdf")) == "302 /files/guides/setup.pdf"
    expect editor.get("/corrections").text_at("corrections.0.from") == "manuals/"

    expect editor.delete("/corrections/{id}").status() == 204
    expect editor.delete("/corrections/{id}").status() == 404
    expect anonymous().get("/files/manuals/setup.pdf").status() == 404
  })
}

test "a correction needs an editor, two different folders and the same numbers" {
  with_server(() => {
    editor = member("editor")
    expect correct(member("writer"), "a/", "b/").status() == 403
    expect correct(editor, "a", "b/").status() == 400
    expect correct(editor, "a/", "../").status() == 400
    expect correct(editor, "a/", "A/").text_at("error") == "same_folder"
    expect correct(editor, "v1/", "v2/").text_at("error") == "changes_version"
    expect correct(editor, "docs/v1/", "v1/").status() == 201
  })
}

test "when a correction is added twice at once, it's saved once" {
  with_server(() => {
    editor = member("editor")
    statuses =
      simulate(only: [], () => tasks.map(["a/", "A/"], from => correct(editor, from, "").status()))
    expect statuses.sorted() == [201, 409]
  })
}

test "requests that fail at the same time are all counted, and rescued ones aren't" {
  with_server(() => {
    editor = member("editor")
    _ = upload(editor, "setup.pdf")
    links = ["lost.pdf", "lost.pdf", "lost.pdf", "gone.pdf", "Setup.pdf", "setup.pdf"]
    _ = simulate(only: [], () => tasks.map(links, link => anonymous().get("/files/{link}")))
    wait(5s)
    expect editor.get("/misses").json_at("misses")
      == `[{"link":"lost.pdf","clearance":"public","requests":3,"choices":[]},{"link":"gone.pdf","clearance":"public","requests":1,"choices":[]}]`
    expect member("writer").get("/misses").status() == 403
  })
}

test "a count outlasts a full disk and a shutdown" {
  with_server(() => {
    editor = member("editor")
    set_disk_fault(:full)
    expect anonymous().get("/files/lost.pdf").status() == 404
    wait(5s)
    set_disk_fault(:ok)
    wait(2m)

    _ = anonymous().get("/files/lost.pdf")
    send_sigterm()
    wait(15s)
    start([])
    expect editor.get("/misses").int_at("misses.0.requests") == 2
  })
}

test "a recurring mistake becomes a proposal, and accepting that rescues its links" {
  with_server(() => {
    editor = member("editor")
    for name in ["setup.pdf", "wiring.pdf"] { _ = upload(editor, "guides/{name}") }
    links = ["setup.pdf", "setup.pdf", "wiring.pdf"].map(name => "/files/manuals/{name}")
    for link in links { expect anonymous().get(link).status() == 404 }
    wait(5s)

    report = editor.get("/proposals")
    expect report.int_at("proposals.size") == 1 and report.int_at("proposals.0.requests") == 3
    expect report.json_at("proposals.0.examples.0")
      == `{"link":"manuals/setup.pdf","address":"guides/setup.pdf"}`
    expect member("writer").get("/proposals").status() == 403

    _ = correct(editor, report.text_at("proposals.0.from"), report.text_at("proposals.0.to"))
    for link in links { expect follow(link).status() == 200 }
    expect editor.get("/proposals").int_at("proposals.size") == 0
  })
}

test "a failed link is listed with just the choices that its visitor got" {
  with_server(() => {
    (editor, customer) = (member("editor"), member("customer"))
    withdraw(editor, upload(editor, "guide-en.pdf"))
    _ = (upload(editor, "guide-es.pdf", "customers"), upload(editor, "guide-et.pdf", "staff"))
    replies = [customer, customer, anonymous()].map(client => client.get("/files/gui"))
    expect listed(editor) == ["gui customers 2", "gui public 1"]
    for at, reply in replies[1..] {
      expect reply.int_at("choices.size") == 2 - at
      expect editor.get("/misses").json_at("misses.{at}.choices") == reply.json_at("choices")
    }
  })
}

test "a dismissal is listed as it was sent, until it's deleted" {
  with_server(() => {
    editor = member("editor")
    (link, proposal) = (dismiss(editor, "a.php"), dismiss_proposal(editor, "Old/", ""))
    (link_id, proposal_id) = (link.text_at("id"), proposal.text_at("id"))
    expect link.status() == 201 and proposal.status() == 201
    expect link.body == json.object().put("id", link_id).put("link", "a.php").finish()
    expect proposal.body
      == json.object().put("id", proposal_id).put("from", "Old/").put("to", "").finish()

    power_loss()
    start([])
    expect editor.get("/dismissals").json_at("dismissals") == "[{link.body},{proposal.body}]"
    for status in [204, 404] {
      expect editor.delete("/dismissals/{link_id}").status() == status
    }

    expect editor.get("/dismissals").json_at("dismissals") == "[{proposal.body}]"
  })
}

test "a dismissal needs an editor, and one whole form" {
  with_server(() => {
    editor = member("editor")
    expect dismiss(member("writer"), "a").status() == 403
    for body in [
      `{}`,
      `{"from":"a/"}`,
      `{"to":"b/"}`,
      `{"link":"a","from":"a/"}`,
      `{"link":"a","to":"b/"}`,
      `{"link":"a","from":"a/","to":"b/"}`,
      `{"from":"a","to":"b/"}`,
    ] {
      expect editor.post("/dismissals", body).status() == 400
    }

    expect dismiss(editor, "a".repeat(1_025)).status() == 400
    for link in ["a".repeat(1_024), "", "a", "A"] {
      expect dismiss(editor, link).status() == 201
      expect refusal(dismiss(editor, link)) == "409 already_exists"
    }
  })
}

test "when a proposal is dismissed twice at once, it's saved once" {
  with_server(() => {
    editor = member("editor")
    statuses = simulate(only: [], () => {
      tasks.map(["a/", "A/"], from => dismiss_proposal(editor, from, "").status())
    })

    expect statuses.sorted() == [201, 409]
  })
}

// Returns an editor, once two files have been uploaded and nine requests have failed.
fn editor_with_misses() -> TestClient {
  editor = member("editor")
  for address in ["guides/setup.pdf", "guides/wiring.pdf"] { _ = upload(editor, address) }
  for (link, count) in [("wp-login.php", 4), ("manuals/setup.pdf", 3), ("manuals/wiring.pdf", 2)] {
    for _ in 0..count { expect anonymous().get("/files/{link}").status() == 404 }
  }

  wait(5s)
  editor
}

test "an editor works the list down to nothing" {
  with_server(() => {
    editor = editor_with_misses()
    expect listed(editor)
      == ["wp-login.php public 4", "manuals/setup.pdf public 3", "manuals/wiring.pdf public 2"]
    list = editor.get("/misses")
    expect List.filled_by(3, at => list.int_at("misses.{at}.choices.size")) == [0, 1, 1]
    expect proposed(editor) == ["manuals/>guides/ 5"]

    choice = list.text_at("misses.1.choices.0.address")
    expect pin(editor, "manuals/setup.pdf", choice).status() == 201
    dismissal = dismiss(editor, "wp-login.php").text_at("id")
    expect listed(editor) == ["manuals/wiring.pdf public 2"]
    expect proposed(editor) == ["manuals/>guides/ 2"]

    expect correct(editor, "manuals/", "guides/").status() == 201
    expect listed(editor).is_empty()

    expect told("wp-login.php") == "404 []"
    expect listed(editor).is_empty()
    expect editor.delete("/dismissals/{dismissal}").status() == 204
    expect listed(editor) == ["wp-login.php public 5"]
  })
}

test "a dismissed correction isn't proposed, however it's spelled, but can be posted" {
  with_server(() => {
    editor = editor_with_misses()
    expect dismiss(editor, "manuals/wiring.pdf").status() == 201
    expect proposed(editor) == ["manuals/>guides/ 3"]

    expect dismiss_proposal(editor, "Manuals/", "guides/").status() == 201
    power_loss()
    start([])
    expect proposed(editor).is_empty()
    expect listed(editor) == ["wp-login.php public 4", "manuals/setup.pdf public 3"]
    expect refusal(dismiss_proposal(editor, "manuals/", "guides/")) == "409 already_exists"

    expect correct(editor, "manuals/", "guides/").status() == 201
    expect told("manuals/wiring.pdf") == "302 guides/wiring.pdf"
  })
}

// A customer has no data of their own, so this is about who may use which route. The two tests
// below find the routes by themselves.
fn set_up_customer(name: Str) -> Customer {
  (admin, customer, writer) = (log_in("admin"), sign_up(name), sign_up("{name}writer"))
  _ = set_role(admin, name, "customer")
  _ = set_role(admin, "{name}writer", "writer")
  id = upload(writer, "guides/{name}.pdf", "staff")
  _ = rename(writer, id, "guides/{name}-2.pdf")
  _ = writer.put("/attachments/{id}/content", name, :text)
  withdraw(writer, upload(writer, "{name}-old.pdf", "staff"))
  _ = correct(admin, "{name}/", "guides/")
  _ = pin(admin, "box/{name}", "guides/{name}.pdf", other_version: true)
  _ = dismiss(admin, "{name}.php")
  _ = dismiss_proposal(admin, "{name}/", "")
  Customer {
    people: [customer],
    staff: [admin, writer],
    staff_only: [
      "/attachments/*", "/corrections/*", "/dismissals/*", "/members/*", "/misses", "/pins/*",
      "/proposals",
    ],
    refused: [(writer, "/* except /attachments/* /files/* /join /login /logout /healthz")],
  }
}

test "each route refuses those whom it isn't for" {
  set_time_limit(5m)
  access_test.run(with_server, set_up_customer)
}

test "no sequence of requests breaks a rule, panics or gets a 500" (seed: request_search.Seed) {
  request_search.run(with_server, seed, set_up_customer)
}

// A plain list of files, written from NOTES.md. These addresses resemble each other in no way
// that's guessed at.
table Spot | address: Str {
  plain    | "setup.txt"
  spaced   | "é/a b #1?.txt"
  percent  | "100% wool.txt"
}

type FileNumber = Int where 0 <= it < 2

type Action =
  | upload(Spot, Audience)
  | rename(FileNumber, Spot)
  | restrict(FileNumber, Audience)
  | replace(FileNumber)
  | withdraw(FileNumber)
  | restore(FileNumber)
  | pin(Spot, FileNumber)
  | unpin(FileNumber)
  | dismiss(Spot)
  | lose_power

type Actions = List<Action> where it.size <= 10

// The last of `spots` is its current address.
data ModelFile {
  id: Text,
  spots: List<Spot>,
  audience: Audience,
  content: Text,
  reason: Text? = none,
  history: List<(Spot, Audience)> = [],  // after each step
  pins: Map<Spot, Text> = Map(),         // their ids
}

fn take_action(admin: TestClient, edit files: List<ModelFile>, action: Action, step: Int) {
  match action {
    :upload(spot, audience) => {
      reply = try_upload(admin, spot.address, audience.name)
      is_taken = files.any(file => file.spots.has(spot))
      expect reply.status() == if is_taken { 409 } else { 201 }
      if not is_taken {
        files.push(ModelFile {
          id: reply.text_at("id"),
          spots: [spot],
          audience,
          content: "content of {spot.address}",
        })
      }
    }
    :rename(at, spot) if at < files.size => {
      is_taken = files.any(file => file.id != files[at].id and file.spots.has(spot))
      expect rename(admin, files[at].id, spot.address).status() == if is_taken { 409 } else { 200 }
      if not is_taken { files[at].spots.push(spot) }
    }
    :restrict(at, audience) if at < files.size => {
      set_audience(admin, files[at].id, audience.name)
      files[at].audience = audience
    }
    :replace(at) if at < files.size => {
      files[at].content = "content {step}"
      expect admin.put("/attachments/{files[at].id}/content", files[at].content, :text).status()
        == 200
    }
    :withdraw(at) if at < files.size => {
      files[at].reason = "reason {step}"
      withdraw(admin, files[at].id, "reason {step}")
    }
    :restore(at) if at < files.size => {
      files[at].reason = none
      expect admin.delete("/attachments/{files[at].id}/withdrawal").status() == 200
    }
    :pin(spot, at) if at < files.size => {
      reply = pin(admin, spot.address, files[at].spots[0].address, other_version: true)
      is_taken = files.any(file => file.spots.has(spot) or file.pins.has(spot))
      expect reply.status() == if is_taken { 409 } else { 201 }
      if not is_taken { files[at].pins[spot] = reply.text_at("id") }
    }
    :unpin(at) if at < files.size => {
      for _, id in files[at].pins { expect admin.delete("/pins/{id}").status() == 204 }
      files[at].pins = Map()
    }
    :dismiss(spot) => _ = dismiss(admin, spot.address)
    :lose_power => {
      power_loss()
      start([])
    }
    else => {}
  }

  for edit file in files {
    file.history.push((file.spots[file.spots.size - 1], file.audience))
  }
}

// Follows the link to its end, and returns the status, and the content or the reason.
fn outcome(client: TestClient, link: Str) -> Text {
  reply = follow(link, client)
  match reply.status() {
    200 => "200 {reply.body}"
    410 => "410 {reply.text_at("reason")}"
    status => "{status} {reply.json_at("choices")}"
  }
}

fn ModelFile.outcome(self) -> Text {
  if @reason is some(reason) { "410 {reason}" } else { "200 {@content}" }
}

// How a spot's address is sent: as it is, at the end of a sentence, in capitals, or with the next
// words.
type Form = exact | whole | respelled | run_on

fn modeled_outcome(files: [ModelFile], clearance: Audience, spot: Spot, form: Form) -> Text {
  readable = files.filter(it => Int(it.audience) <= Int(clearance))
  if readable.first_where(it => it.spots.has(spot)) is some(file) {
    was_readable =
      file.history.any(((then, audience)) => then == spot and Int(audience) <= Int(clearance))
    return if was_readable or form is not :respelled { file.outcome() } else { "404 []" }
  }

  is_hidden_address = form is :exact and files.any(it => it.spots.has(spot))
  if is_hidden_address or form is :respelled | :run_on { return "404 []" }
  readable.first_where(it => it.pins.has(spot))?.outcome() else "404 []"
}

test "exact and damaged links end where a plain list of files says, whatever staff do" (
  first: Audience,
  actions: Actions,
) {
  set_time_limit(120s)
  with_server(() => {
    admin = log_in("admin")
    clients = [anonymous(), member("customer"), admin]
    var files = List<ModelFile>()
    take_action(admin, edit files, :upload(:plain, first), 0)
    for step, action in actions {
      take_action(admin, edit files, action, step)
      for clearance in Audience.all {
        for spot in Spot.all {
          exact = link_to(spot.address)
          for at, link in [exact[..], "{exact}).", exact.upper_ascii(), "{exact}%20for%20details"] {
            expected = modeled_outcome(files, clearance, spot, Form.all[at])
            expect outcome(clients[Int(clearance)], link) == expected
          }
        }
      }
    }
  })
}
