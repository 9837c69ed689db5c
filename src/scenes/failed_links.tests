// How editors work through the failed links, with corrections, proposals and dismissals.
import json
import tasks
import server/scenarios {
  TestClient, anonymous, power_loss, send_sigterm, set_disk_fault, start, wait,
}
import ../scenes {
  correct, dismiss, dismiss_proposal, follow, listed, member, pin, proposed, redirection, refusal,
  told, upload, with_server, withdraw,
}

with scenarios

test "requests that fail at the same time are all counted, and rescued ones aren't" {
  with_server(() => {
    editor = member("editor")
    _ = upload(editor, "setup.pdf")
    links = ["lost.pdf", "lost.pdf", "lost.pdf", "gone.pdf", "Setup.pdf", "setup.pdf"]
    _ = simulate(only: [], () => tasks.map(links, link => anonymous().get("/files/{link}")))
    wait(5s)
    expect editor.get("/misses").json_at("misses")
      == `[{"link":"lost.pdf","clearance":"public","requests":3,"choices":[]},{"link":"gone.pdf","clearance":"public","requests":1,"choices":[]}]`
    expect member("writer").get("/misses").status() == 403
  })
}

test "a count outlasts a full disk and a shutdown" {
  with_server(() => {
    editor = member("editor")
    set_disk_fault(:full)
    expect anonymous().get("/files/lost.pdf").status() == 404
    wait(5s)
    set_disk_fault(:ok)
    wait(2m)

    _ = anonymous().get("/files/lost.pdf")
    send_sigterm()
    wait(15s)
    start([])
    expect editor.get("/misses").int_at("misses.0.requests") == 2
  })
}

test "a failed link is listed with just the choices that its visitor got" {
  with_server(() => {
    (editor, customer) = (member("editor"), member("customer"))
    withdraw(editor, upload(editor, "guide-en.pdf"))
    _ = (upload(editor, "guide-es.pdf", "customers"), upload(editor, "guide-et.pdf", "staff"))
    replies = [customer, customer, anonymous()].map(client => client.get("/files/gui"))
    expect listed(editor) == ["gui customers 2", "gui public 1"]
    for at, reply in replies[1..] {
      expect reply.int_at("choices.size") == 2 - at
      expect editor.get("/misses").json_at("misses.{at}.choices") == reply.json_at("choices")
    }
  })
}

test "a correction redirects a folder's links until it's deleted" {
  with_server(() => {
    editor = member("editor")
    _ = upload(editor, "guides/setup.pdf")
    id = correct(editor, "manuals/", "guides/").text_at("id")
    expect redirection(anonymous().get("/files/manuals/setup.pdf")) == "302 /files/guides/setup.pdf"
    expect editor.get("/corrections").text_at("corrections.0.from") == "manuals/"

    expect editor.delete("/corrections/{id}").status() == 204
    expect editor.delete("/corrections/{id}").status() == 404
    expect anonymous().get("/files/manuals/setup.pdf").status() == 404
  })
}

test "a correction needs an editor, two different folders and the same numbers" {
  with_server(() => {
    editor = member("editor")
    expect correct(member("writer"), "a/", "b/").status() == 403
    expect correct(editor, "a", "b/").status() == 400
    expect correct(editor, "a/", "../").status() == 400
    expect correct(editor, "a/", "A/").text_at("error") == "same_folder"
    expect correct(editor, "v1/", "v2/").text_at("error") == "changes_version"
    expect correct(editor, "docs/v1/", "v1/").status() == 201
  })
}

test "when a correction is added twice at once, it's saved once" {
  with_server(() => {
    editor = member("editor")
    statuses =
      simulate(only: [], () => tasks.map(["a/", "A/"], from => correct(editor, from, "").status()))
    expect statuses.sorted() == [201, 409]
  })
}

test "a recurring mistake becomes a proposal, and accepting that rescues its links" {
  with_server(() => {
    editor = member("editor")
    for name in ["setup.pdf", "wiring.pdf"] { _ = upload(editor, "guides/{name}") }
    links = ["setup.pdf", "setup.pdf", "wiring.pdf"].map(name => "/files/manuals/{name}")
    for link in links { expect anonymous().get(link).status() == 404 }
    wait(5s)

    report = editor.get("/proposals")
    expect report.int_at("proposals.size") == 1 and report.int_at("proposals.0.requests") == 3
    expect report.json_at("proposals.0.examples.0")
      == `{"link":"manuals/setup.pdf","address":"guides/setup.pdf"}`
    expect member("writer").get("/proposals").status() == 403

    _ = correct(editor, report.text_at("proposals.0.from"), report.text_at("proposals.0.to"))
    for link in links { expect follow(link).status() == 200 }
    expect editor.get("/proposals").int_at("proposals.size") == 0
  })
}

test "a proposal shows its three commonest links, and doesn't count those to a withdrawn file" {
  with_server(() => {
    editor = member("editor")
    for at, name in ["setup.pdf", "safety.pdf", "warranty.pdf", "wiring.pdf", "recall.pdf"] {
      id = upload(editor, "guides/{name}")
      if name == "recall.pdf" { withdraw(editor, id) }
      for _ in 0..=at {
        expect anonymous().get("/files/manuals/{name}").status() == 404
      }
    }

    wait(5s)
    expect proposed(editor) == ["manuals/>guides/ 10"]
    report = editor.get("/proposals")
    expect report.int_at("proposals.0.examples.size") == 3
    for at, name in ["wiring.pdf", "warranty.pdf", "safety.pdf"] {
      expect report.text_at("proposals.0.examples.{at}.link") == "manuals/{name}"
      expect report.text_at("proposals.0.examples.{at}.address") == "guides/{name}"
    }

    expect correct(editor, "manuals/", "guides/").status() == 201
    expect told("manuals/recall.pdf") == "410 guides/recall.pdf"
    expect listed(editor).is_empty()
  })
}

test "a dismissal is listed as it was sent, until it's deleted" {
  with_server(() => {
    editor = member("editor")
    (link, proposal) = (dismiss(editor, "a.php"), dismiss_proposal(editor, "Old/", ""))
    (link_id, proposal_id) = (link.text_at("id"), proposal.text_at("id"))
    expect link.status() == 201 and proposal.status() == 201
    expect link.body == json.object().put("id", link_id).put("link", "a.php").finish()
    expect proposal.body
      == json.object().put("id", proposal_id).put("from", "Old/").put("to", "").finish()

    power_loss()
    start([])
    expect editor.get("/dismissals").json_at("dismissals") == "[{link.body},{proposal.body}]"
    for status in [204, 404] {
      expect editor.delete("/dismissals/{link_id}").status() == status
    }

    expect editor.get("/dismissals").json_at("dismissals") == "[{proposal.body}]"
  })
}

test "a dismissal needs an editor, and one whole form" {
  with_server(() => {
    editor = member("editor")
    expect dismiss(member("writer"), "a").status() == 403
    for body in [
      `{}`,
      `{"from":"a/"}`,
      `{"to":"b/"}`,
      `{"link":"a","from":"a/"}`,
      `{"link":"a","to":"b/"}`,
      `{"link":"a","from":"a/","to":"b/"}`,
      `{"from":"a","to":"b/"}`,
    ] {
      expect editor.post("/dismissals", body).status() == 400
    }

    expect dismiss(editor, "a".repeat(1_025)).status() == 400
    for link in ["a".repeat(1_024), "", "a", "A"] {
      expect dismiss(editor, link).status() == 201
      expect refusal(dismiss(editor, link)) == "409 already_exists"
    }
  })
}

test "when a proposal is dismissed twice at once, it's saved once" {
  with_server(() => {
    editor = member("editor")
    statuses = simulate(only: [], () => {
      tasks.map(["a/", "A/"], from => dismiss_proposal(editor, from, "").status())
    })

    expect statuses.sorted() == [201, 409]
  })
}

// Returns an editor, once two files have been uploaded and nine requests have failed.
fn editor_with_misses() -> TestClient {
  editor = member("editor")
  for address in ["guides/setup.pdf", "guides/wiring.pdf"] { _ = upload(editor, address) }
  for (link, count) in [("wp-login.php", 4), ("manuals/setup.pdf", 3), ("manuals/wiring.pdf", 2)] {
    for _ in 0..count { expect anonymous().get("/files/{link}").status() == 404 }
  }

  wait(5s)
  editor
}

test "an editor works the list down to nothing" {
  with_server(() => {
    editor = editor_with_misses()
    expect listed(editor)
      == ["wp-login.php public 4", "manuals/setup.pdf public 3", "manuals/wiring.pdf public 2"]
    list = editor.get("/misses")
    expect List.filled_by(3, at => list.int_at("misses.{at}.choices.size")) == [0, 1, 1]
    expect proposed(editor) == ["manuals/>guides/ 5"]

    choice = list.text_at("misses.1.choices.0.address")
    expect pin(editor, "manuals/setup.pdf", choice).status() == 201
    dismissal = dismiss(editor, "wp-login.php").text_at("id")
    expect listed(editor) == ["manuals/wiring.pdf public 2"]
    expect proposed(editor) == ["manuals/>guides/ 2"]

    expect correct(editor, "manuals/", "guides/").status() == 201
    expect listed(editor).is_empty()

    expect told("wp-login.php") == "404 []"
    expect listed(editor).is_empty()
    expect editor.delete("/dismissals/{dismissal}").status() == 204
    expect listed(editor) == ["wp-login.php public 5"]
  })
}

test "a dismissed correction isn't proposed, however it's spelled, but can be posted" {
  with_server(() => {
    editor = editor_with_misses()
    expect dismiss(editor, "manuals/wiring.pdf").status() == 201
    expect proposed(editor) == ["manuals/>guides/ 3"]

    expect dismiss_proposal(editor, "Manuals/", "guides/").status() == 201
    power_loss()
    start([])
    expect proposed(editor).is_empty()
    expect listed(editor) == ["wp-login.php public 4", "manuals/setup.pdf public 3"]
    expect refusal(dismiss_proposal(editor, "manuals/", "guides/")) == "409 already_exists"

    expect correct(editor, "manuals/", "guides/").status() == 201
    expect told("manuals/wiring.pdf") == "302 guides/wiring.pdf"
  })
}
