// Tests of all the routes at once. Those on each subject are in src/scenes/.
import json
import tasks
import server/access_test { Customer }
import server/request_search
import server/scenarios {
  TestClient, anonymous, power_loss, send_sigterm, set_disk_fault, start, wait,
}
import ./access { Audience }
import ./scenes {
  correct, dismiss, dismiss_proposal, follow, link_to, listed, log_in, member, pin, proposed,
  redirection, refusal, rename, set_audience, set_role, sign_up, told, try_upload, upload,
  with_server, withdraw,
}

with scenarios

test "a correction redirects a folder's links until it's deleted" {
  with_server(() => {
    editor = member("editor")
    _ = upload(editor, "guides/setup.pdf")
    id = correct(editor, "manuals/", "guides/").text_at("id")
    expect redirection(anonymous().get("/files/manuals/setup.pdf")) == "302 /files/guides/setup.pdf"
    expect editor.get("/corrections").text_at("corrections.0.from") == "manuals/"

    expect editor.delete("/corrections/{id}").status() == 204
    expect editor.delete("/corrections/{id}").status() == 404
    expect anonymous().get("/files/manuals/setup.pdf").status() == 404
  })
}

test "a correction needs an editor, two different folders and the same numbers" {
  with_server(() => {
    editor = member("editor")
    expect correct(member("writer"), "a/", "b/").status() == 403
    expect correct(editor, "a", "b/").status() == 400
    expect correct(editor, "a/", "../").status() == 400
    expect correct(editor, "a/", "A/").text_at("error") == "same_folder"
    expect correct(editor, "v1/", "v2/").text_at("error") == "changes_version"
    expect correct(editor, "docs/v1/", "v1/").status() == 201
  })
}

test "when a correction is added twice at once, it's saved once" {
  with_server(() => {
    editor = member("editor")
    statuses =
      simulate(only: [], () => tasks.map(["a/", "A/"], from => correct(editor, from, "").status()))
    expect statuses.sorted() == [201, 409]
  })
}

test "requests that fail at the same time are all counted, and rescued ones aren't" {
  with_server(() => {
    editor = member("editor")
    _ = upload(editor, "setup.pdf")
    links = ["lost.pdf", "lost.pdf", "lost.pdf", "gone.pdf", "Setup.pdf", "setup.pdf"]
    _ = simulate(only: [], () => tasks.map(links, link => anonymous().get("/files/{link}")))
    wait(5s)
    expect editor.get("/misses").json_at("misses")
      == `[{"link":"lost.pdf","clearance":"public","requests":3,"choices":[]},{"link":"gone.pdf","clearance":"public","requests":1,"choices":[]}]`
    expect member("writer").get("/misses").status() == 403
  })
}

test "a count outlasts a full disk and a shutdown" {
  with_server(() => {
    editor = member("editor")
    set_disk_fault(:full)
    expect anonymous().get("/files/lost.pdf").status() == 404
    wait(5s)
    set_disk_fault(:ok)
    wait(2m)

    _ = anonymous().get("/files/lost.pdf")
    send_sigterm()
    wait(15s)
    start([])
    expect editor.get("/misses").int_at("misses.0.requests") == 2
  })
}

test "a recurring mistake becomes a proposal, and accepting that rescues its links" {
  with_server(() => {
    editor = member("editor")
    for name in ["setup.pdf", "wiring.pdf"] { _ = upload(editor, "guides/{name}") }
    links = ["setup.pdf", "setup.pdf", "wiring.pdf"].map(name => "/files/manuals/{name}")
    for link in links { expect anonymous().get(link).status() == 404 }
    wait(5s)

    report = editor.get("/proposals")
    expect report.int_at("proposals.size") == 1 and report.int_at("proposals.0.requests") == 3
    expect report.json_at("proposals.0.examples.0")
      == `{"link":"manuals/setup.pdf","address":"guides/setup.pdf"}`
    expect member("writer").get("/proposals").status() == 403

    _ = correct(editor, report.text_at("proposals.0.from"), report.text_at("proposals.0.to"))
    for link in links { expect follow(link).status() == 200 }
    expect editor.get("/proposals").int_at("proposals.size") == 0
  })
}

test "a pin is listed with its file's current address, until it's deleted" {
  with_server(() => {
    editor = member("editor")
    _ = rename(editor, upload(editor, "old.pdf", "staff"), "new.pdf")
    created = pin(editor, "box", "old.pdf")
    id = created.text_at("id")
    expect created.status() == 201
    expect created.body
      == json.object().put("id", id).put("link", "box").put("address", "new.pdf").finish()

    power_loss()
    start([])
    expect editor.get("/pins").json_at("pins") == "[{created.body}]"
    expect editor.delete("/pins/{id}").status() == 204
    expect editor.delete("/pins/{id}").status() == 404
    expect editor.get("/pins").json_at("pins") == "[]"
  })
}

test "a pin gets the first refusal that applies" {
  with_server(() => {
    editor = member("editor")
    _ = rename(editor, upload(editor, "old.pdf", "staff"), "new.pdf")
    _ = upload(editor, "kit-2.zip")
    for link in ["", "é".repeat(512) + "a"] { expect pin(editor, link, "none.pdf").status() == 400 }
    for body in [`{"link":"a"}`, `{"address":"new.pdf"}`, `{"link":"a","address":"../a"}`] {
      expect editor.post("/pins", body).status() == 400
    }

    expect pin(editor, "new.pdf", "none.pdf").status() == 404
    for link in ["é".repeat(512), "taken"] { expect pin(editor, link, "new.pdf").status() == 201 }
    _ = upload(editor, "taken")
    for link in ["old.pdf", "new.pdf", "kit-2.zip", "taken"] {
      expect refusal(pin(editor, link, "kit-2.zip")) == "409 address_taken"
    }

    expect refusal(pin(editor, "é".repeat(512), "kit-2.zip")) == "409 already_exists"
    expect refusal(pin(editor, "kit", "kit-2.zip")) == "400 changes_version"

    expect pin(editor, "recall.p", "new.pdf").status() == 201
    withdraw(editor, upload(editor, "recall.pdf", "staff"))
    expect refusal(pin(editor, "recall.p", "kit-2.zip")) == "409 already_exists"
    expect refusal(pin(editor, "recall.pd", "kit-2.zip")) == "409 matches_withdrawn"
  })
}

test "a pin's version is that of the repaired link, and of the file's current address" {
  with_server(() => {
    editor = member("editor")
    _ = rename(editor, upload(editor, "kit-1.zip"), "kit-2.zip")
    _ = upload(editor, "a%20b.pdf")
    expect refusal(pin(editor, "box-1", "kit-1.zip")) == "400 changes_version"
    expect pin(editor, "the%20box-2&from=2027", "kit-1.zip").status() == 201
    expect pin(editor, "A%20b.pd", "a%20b.pdf").status() == 201
  })
}

test "when a link is pinned twice at once, it's saved once" {
  with_server(() => {
    editor = member("editor")
    for address in ["a", "b"] { _ = upload(editor, address) }
    statuses = simulate(only: [], () => tasks.map(["a", "b"], to => pin(editor, "x", to).status()))
    expect statuses.sorted() == [201, 409] and editor.get("/pins").int_at("pins.size") == 1
  })
}

test "a pinned link follows its file through damage and renames, but isn't searched" {
  with_server(() => {
    editor = member("editor")
    file = upload(editor, "guides/setup.pdf")
    expect pin(member("writer"), "box/start-here", "guides/setup.pdf").status() == 403
    id = pin(editor, "box/start-here", "guides/setup.pdf").text_at("id")
    for link in ["box/start-here", "box/start-here).", "box/start%252Dhere"] {
      expect told(link) == "302 guides/setup.pdf"
    }

    for link in ["box/start-her", "box/Start-Here"] { expect told(link) == "404 []" }

    _ = rename(editor, file, "guides/begin.pdf")
    power_loss()
    start([])
    expect told("box/start-here") == "302 guides/begin.pdf"
    expect editor.get("/pins").text_at("pins.0.address") == "guides/begin.pdf"
    for status in [204, 404] { expect editor.delete("/pins/{id}").status() == status }
    expect told("box/start-here") == "404 []"
  })
}

test "a pin overrules a guess, and gives way to an upload" {
  with_server(() => {
    editor = member("editor")
    (kit, removal, link) =
      ("guides/mounting-kit.pdf", "guides/removal.pdf", "guides/dmounting-kit.pdf")
    for address in [kit, removal] { _ = upload(editor, address) }
    expect told(link) == "302 {kit}"
    expect pin(editor, link, removal).status() == 201
    expect told(link) == "302 {removal}"

    expect refusal(pin(editor, link, removal)) == "409 already_exists"
    expect refusal(pin(editor, kit, removal)) == "409 address_taken"
    expect pin(editor, "x", "guides/none.pdf").status() == 404

    expect try_upload(editor, link).status() == 201
    expect anonymous().get("/files/{link}").body == "content of {link}"
    expect told("{link}.") == "302 {link}"
  })
}

test "a pin leads to another version if the editor says so" {
  with_server(() => {
    (editor, firmware) = (member("editor"), "firmware-3.4.12.zip")
    _ = upload(editor, firmware)
    expect refusal(pin(editor, "firmware-3.4", firmware)) == "400 changes_version"
    expect pin(editor, "firmware-3.4", firmware, other_version: true).status() == 201
    expect told("firmware-3.4") == "302 {firmware}"
    expect told("firmware-3.4.1") == "404 []"
    expect pin(editor, "fw/3.4.12", firmware).status() == 201
  })
}

test "a failed link is listed with just the choices that its visitor got" {
  with_server(() => {
    (editor, customer) = (member("editor"), member("customer"))
    withdraw(editor, upload(editor, "guide-en.pdf"))
    _ = (upload(editor, "guide-es.pdf", "customers"), upload(editor, "guide-et.pdf", "staff"))
    replies = [customer, customer, anonymous()].map(client => client.get("/files/gui"))
    expect listed(editor) == ["gui customers 2", "gui public 1"]
    for at, reply in replies[1..] {
      expect reply.int_at("choices.size") == 2 - at
      expect editor.get("/misses").json_at("misses.{at}.choices") == reply.json_at("choices")
    }
  })
}

test "a pin only counts for those who may read its file" {
  with_server(() => {
    (editor, customer) = (member("editor"), member("customer"))
    _ = upload(editor, "guides/licence.pdf")
    keys = upload(editor, "portal/keys.pdf", "customers")
    links = ["guides/licence.pd", "my-keys"]
    for link in links {
      expect pin(editor, link, "portal/keys.pdf").status() == 201
      expect told(link, customer) == "302 portal/keys.pdf"
    }

    expect links.map(link => told(link)) == ["302 guides/licence.pdf", "404 []"]
    expect listed(editor) == ["my-keys public 1"]

    set_audience(editor, keys, "public")
    for link in links { expect told(link) == "302 portal/keys.pdf" }
    expect listed(editor).is_empty()
  })
}

test "a pin leads past no withdrawn file, and reports its own" {
  with_server(() => {
    editor = member("editor")
    (recall, advice) = (upload(editor, "safety/recall.pdf"), upload(editor, "safety/advice.pdf"))
    expect pin(editor, "safety/recal.pdf", "safety/advice.pdf").status() == 201
    expect told("safety/recal.pdf") == "302 safety/advice.pdf"

    withdraw(editor, recall)
    expect told("safety/recal.pdf") == "410 safety/recall.pdf"
    expect refusal(pin(editor, "safety/recall.pd", "safety/advice.pdf")) == "409 matches_withdrawn"
    expect pin(editor, "safety/recall.pd", "safety/recall.pdf").status() == 201

    expect editor.delete("/attachments/{recall}/withdrawal").status() == 200
    withdraw(editor, advice)
    expect told("safety/recal.pdf") == "410 safety/advice.pdf"
    expect told("safety/recall.pd") == "302 safety/recall.pdf"
  })
}

test "a pin wins over an address that takes more repair" {
  with_server(() => {
    editor = member("editor")
    for address in ["Q&A.pdf", "faq.pdf"] { _ = upload(editor, address) }
    expect pin(editor, "Q&amp;A.pdf", "faq.pdf").status() == 201
    for link in ["Q&amp;A.pdf", "Q&amp;amp;A.pdf"] { expect told(link) == "302 faq.pdf" }
    expect told("Q&A.pdf") == "200"
    expect told("Q&A.pdf.") == "302 Q%26A.pdf"
  })
}

test "a dismissal is listed as it was sent, until it's deleted" {
  with_server(() => {
    editor = member("editor")
    (link, proposal) = (dismiss(editor, "a.php"), dismiss_proposal(editor, "Old/", ""))
    (link_id, proposal_id) = (link.text_at("id"), proposal.text_at("id"))
    expect link.status() == 201 and proposal.status() == 201
    expect link.body == json.object().put("id", link_id).put("link", "a.php").finish()
    expect proposal.body
      == json.object().put("id", proposal_id).put("from", "Old/").put("to", "").finish()

    power_loss()
    start([])
    expect editor.get("/dismissals").json_at("dismissals") == "[{link.body},{proposal.body}]"
    for status in [204, 404] {
      expect editor.delete("/dismissals/{link_id}").status() == status
    }

    expect editor.get("/dismissals").json_at("dismissals") == "[{proposal.body}]"
  })
}

test "a dismissal needs an editor, and one whole form" {
  with_server(() => {
    editor = member("editor")
    expect dismiss(member("writer"), "a").status() == 403
    for body in [
      `{}`,
      `{"from":"a/"}`,
      `{"to":"b/"}`,
      `{"link":"a","from":"a/"}`,
      `{"link":"a","to":"b/"}`,
      `{"link":"a","from":"a/","to":"b/"}`,
      `{"from":"a","to":"b/"}`,
    ] {
      expect editor.post("/dismissals", body).status() == 400
    }

    expect dismiss(editor, "a".repeat(1_025)).status() == 400
    for link in ["a".repeat(1_024), "", "a", "A"] {
      expect dismiss(editor, link).status() == 201
      expect refusal(dismiss(editor, link)) == "409 already_exists"
    }
  })
}

test "when a proposal is dismissed twice at once, it's saved once" {
  with_server(() => {
    editor = member("editor")
    statuses = simulate(only: [], () => {
      tasks.map(["a/", "A/"], from => dismiss_proposal(editor, from, "").status())
    })

    expect statuses.sorted() == [201, 409]
  })
}

// Returns an editor, once two files have been uploaded and nine requests have failed.
fn editor_with_misses() -> TestClient {
  editor = member("editor")
  for address in ["guides/setup.pdf", "guides/wiring.pdf"] { _ = upload(editor, address) }
  for (link, count) in [("wp-login.php", 4), ("manuals/setup.pdf", 3), ("manuals/wiring.pdf", 2)] {
    for _ in 0..count { expect anonymous().get("/files/{link}").status() == 404 }
  }

  wait(5s)
  editor
}

test "an editor works the list down to nothing" {
  with_server(() => {
    editor = editor_with_misses()
    expect listed(editor)
      == ["wp-login.php public 4", "manuals/setup.pdf public 3", "manuals/wiring.pdf public 2"]
    list = editor.get("/misses")
    expect List.filled_by(3, at => list.int_at("misses.{at}.choices.size")) == [0, 1, 1]
    expect proposed(editor) == ["manuals/>guides/ 5"]

    choice = list.text_at("misses.1.choices.0.address")
    expect pin(editor, "manuals/setup.pdf", choice).status() == 201
    dismissal = dismiss(editor, "wp-login.php").text_at("id")
    expect listed(editor) == ["manuals/wiring.pdf public 2"]
    expect proposed(editor) == ["manuals/>guides/ 2"]

    expect correct(editor, "manuals/", "guides/").status() == 201
    expect listed(editor).is_empty()

    expect told("wp-login.php") == "404 []"
    expect listed(editor).is_empty()
    expect editor.delete("/dismissals/{dismissal}").status() == 204
    expect listed(editor) == ["wp-login.php public 5"]
  })
}

test "a dismissed correction isn't proposed, however it's spelled, but can be posted" {
  with_server(() => {
    editor = editor_with_misses()
    expect dismiss(editor, "manuals/wiring.pdf").status() == 201
    expect proposed(editor) == ["manuals/>guides/ 3"]

    expect dismiss_proposal(editor, "Manuals/", "guides/").status() == 201
    power_loss()
    start([])
    expect proposed(editor).is_empty()
    expect listed(editor) == ["wp-login.php public 4", "manuals/setup.pdf public 3"]
    expect refusal(dismiss_proposal(editor, "manuals/", "guides/")) == "409 already_exists"

    expect correct(editor, "manuals/", "guides/").status() == 201
    expect told("manuals/wiring.pdf") == "302 guides/wiring.pdf"
  })
}

test "an address that has run into the next words is redirected to" {
  with_server(() => {
    _ = upload(log_in("admin"), "guides/setup.pdf")
    for text in [
      " for details", "Thanks", ".Thanks again", ", and call us", "; then restart",
      ") and/or ask us", " ok", ".pdf",
    ] {
      expect told("guides/setup.pdf{text}") == "302 guides/setup.pdf"
    }
  })
}

test "damage is undone in front of run-on text, but no other case or typo is looked for" {
  with_server(() => {
    admin = log_in("admin")
    for address in ["guides/Quick Start.pdf", "Q&A.pdf"] { _ = upload(admin, address) }
    for link in [
      "guides/Quick%2520Start.pdf%2520for%2520details",
      "guides/Quick Start.pdfThanks).",
    ] {
      expect told(link) == "302 guides/Quick%20Start.pdf"
    }

    expect told("Q&amp;A.pdf for details") == "302 Q%26A.pdf"
    for address in ["guides/quick start.pdf", "guides/Quick Satrt.pdf"] {
      expect told("{address} for details") == "404 []"
    }
  })
}

test "a longer extension isn't run-on text, and an address with none has no run-on text" {
  with_server(() => {
    admin = log_in("admin")
    for address in ["report.doc", "setup.zip", "tools/readme"] { _ = upload(admin, address) }
    expect told("report.docx") == "404 [report.doc]"
    for link in [
      "report.docx for details",
      "setup.zip.sig",
      "setup.zipthanks",
      "tools/readme for details",
    ] {
      expect told(link) == "404 []"
    }
  })
}

test "the longest address before run-on text wins, unless another file is offered" {
  with_server(() => {
    (admin, guide, notes) = (log_in("admin"), "node.js setup guide.pdf", "node.js setup notes.txt")
    for address in ["node.js", guide, notes] { _ = upload(admin, address) }
    expect told("node.js for details") == "302 node.js"
    expect told("{guide} for details") == "302 node.js%20setup%20guide.pdf"
    expect told("node.js setup") == "404 [{guide} {notes}]"
  })
}

test "run-on text may follow a former address, or a withdrawn file's" {
  with_server(() => {
    admin = log_in("admin")
    id = upload(admin, "guides/start.pdf")
    _ = rename(admin, id, "guides/begin.pdf")
    expect told("guides/start.pdf for details") == "302 guides/begin.pdf"
    withdraw(admin, id)
    expect told("guides/begin.pdfThanks") == "410 guides/begin.pdf"
  })
}

test "run-on text only leads to a file for those who may read it" {
  with_server(() => {
    _ = upload(log_in("admin"), "portal/keys.pdf", "customers")
    expect told("portal/keys.pdf for details", member("customer")) == "302 portal/keys.pdf"
    expect told("portal/keys.pdf for details") == "404 []"
  })
}

test "a pin overrules run-on text, and isn't looked for in front of it" {
  with_server(() => {
    editor = member("editor")
    for address in ["guides/setup.pdf", "guides/printers.pdf"] { _ = upload(editor, address) }
    for link in ["guides/setup.pdf for printers", "box/kit.pdf"] {
      expect pin(editor, link, "guides/printers.pdf").status() == 201
    }

    expect told("guides/setup.pdf for printers") == "302 guides/printers.pdf"
    expect told("box/kit.pdf for details") == "404 []"
  })
}

test "a link with run-on text leaves the list once its file is there" {
  with_server(() => {
    editor = member("editor")
    for _ in 0..2 { expect told("guides/setup.pdf for details") == "404 []" }
    expect listed(editor) == ["guides/setup.pdf for details public 2"]
    _ = upload(editor, "guides/setup.pdf")
    expect listed(editor).is_empty()
  })
}

test "run-on text doesn't swallow the rest of a withdrawn file's longer name" {
  with_server(() => {
    admin = log_in("admin")
    _ = upload(admin, "node.js")
    withdraw(admin, upload(admin, "node.js guide.pdf"))
    expect told("node.js guide.pdf. Thanks") == "410 node.js guide.pdf"
    for link in [
      "node.js guide.pdfthanks",
      "node.js guide.pdf(see)",
      "node.js guide.pdf/download",
      "node.js giude.pdf for details",
      "node.js other.pdf",
    ] {
      expect told(link) == "404 []"
    }

    expect told("node.js for details") == "302 node.js"
  })
}

test "a link to a live file isn't told that a shorter address is withdrawn" {
  with_server(() => {
    admin = log_in("admin")
    withdraw(admin, upload(admin, "node.js"))
    _ = upload(admin, "node.js guide.pdf")
    expect told("node.js guide.pdf. Thanks") == "302 node.js%20guide.pdf"
    expect told("node.js guide.pdfthanks") == "404 []"
  })
}

test "run-on text swallows neither another revision's name, nor one with no extension" {
  with_server(() => {
    admin = log_in("admin")
    for address in ["node.js", "node.js manual RevB.pdf"] { _ = upload(admin, address) }
    withdraw(admin, upload(admin, "node.js guide"))
    for link in ["node.js manual RevA.pdf for details", "node.js guidethanks"] {
      expect told(link) == "404 []"
    }
  })
}

test "run-on text may be the next sentence, unless that has a number or looks like a file name" {
  with_server(() => {
    _ = upload(log_in("admin"), "setup.pdf")
    for text in [". Thanks", ".Thanks again", " for details. Thanks", ".pdf"] {
      expect told("setup.pdf{text}") == "302 setup.pdf"
    }

    for text in [". See page 3", ", see example.com"] { expect told("setup.pdf{text}") == "404 []" }
  })
}

test "a pin on a link with extra slashes counts as one on the link without them" {
  with_server(() => {
    (editor, setup, printers) = (member("editor"), "guides/setup.pdf", "guides/printers.pdf")
    (_, id) = (upload(editor, setup), upload(editor, printers))
    links = ["guides//Setup.pdf", "box//start-here", "/box/start"]
    for link in links { expect pin(editor, link, printers).status() == 201 }
    for link in links {
      expect follow("/files/{link}").body == "content of {printers}"
    }

    expect told("box/start-here") == "302 {printers}"

    for link in ["box/start-here", "box///start-here"] {
      expect refusal(pin(editor, link, printers)) == "409 already_exists"
    }

    expect refusal(pin(editor, "guides//setup.pdf", printers)) == "409 address_taken"
    expect pin(editor, "//", printers).status() == 400
    expect follow("/files/guides//setup.pdf").body == "content of {setup}"

    withdraw(editor, id)
    gone = follow("/files/guides//Setup.pdf")
    expect gone.status() == 410 and gone.text_at("address") == printers
  })
}

// Each spelling of a link that's written with one slash between its parts.
fn with_extra_slashes(link: Str) -> List<Text> {
  [link, "/{link}", link.replace("/", "//"), "//{link.replace("/", "///")}"]
}

// This goes through the router, since that's where a link can change before its pin is looked for.
test "no extra slash, in a link or in its pin, makes the link miss that pin" {
  with_server(() => {
    editor = member("editor")
    for address in ["guides/setup.pdf", "guides/printers.pdf"] { _ = upload(editor, address) }
    for link in [
      "guides/Setup.pdf",
      "guides/setup.pdf/",
      "guides/setup.pdf).",
      "a/b/c/",
      "é/100% #1?;",
      "a%20b/c",
      "a\\b/c/",
      "a/\t",
      "a;./b",
      "{"é".repeat(500)}/a",
    ] {
      spellings = with_extra_slashes(link)
      for pinned in spellings {
        id = pin(editor, pinned, "guides/printers.pdf", other_version: true).text_at("id")
        for sent in spellings {
          expect follow(link_to(sent)).body == "content of guides/printers.pdf"
          expect refusal(pin(editor, sent, "guides/setup.pdf")) == "409 already_exists"
        }

        expect editor.delete("/pins/{id}").status() == 204
      }
    }
  })
}

// A customer has no data of their own, so this is about who may use which route. The two tests
// below find the routes by themselves.
fn set_up_customer(name: Str) -> Customer {
  (admin, customer, writer) = (log_in("admin"), sign_up(name), sign_up("{name}writer"))
  _ = set_role(admin, name, "customer")
  _ = set_role(admin, "{name}writer", "writer")
  id = upload(writer, "guides/{name}.pdf", "staff")
  _ = rename(writer, id, "guides/{name}-2.pdf")
  _ = writer.put("/attachments/{id}/content", name, :text)
  withdraw(writer, upload(writer, "{name}-old.pdf", "staff"))
  _ = correct(admin, "{name}/", "guides/")
  _ = pin(admin, "box/{name}", "guides/{name}.pdf", other_version: true)
  _ = dismiss(admin, "{name}.php")
  _ = dismiss_proposal(admin, "{name}/", "")
  Customer {
    people: [customer],
    staff: [admin, writer],
    staff_only: [
      "/attachments/*", "/corrections/*", "/dismissals/*", "/members/*", "/misses", "/pins/*",
      "/proposals",
    ],
    refused: [(writer, "/* except /attachments/* /files/* /join /login /logout /healthz")],
  }
}

test "each route refuses those whom it isn't for" {
  set_time_limit(5m)
  access_test.run(with_server, set_up_customer)
}

test "no sequence of requests breaks a rule, panics or gets a 500" (seed: request_search.Seed) {
  request_search.run(with_server, seed, set_up_customer)
}

// A plain list of files, written from NOTES.md. These addresses resemble each other in no way
// that's guessed at.
table Spot | address: Str {
  plain    | "setup.txt"
  spaced   | "é/a b #1?.txt"
  percent  | "100% wool.txt"
}

type FileNumber = Int where 0 <= it < 2

type Action =
  | upload(Spot, Audience)
  | rename(FileNumber, Spot)
  | restrict(FileNumber, Audience)
  | replace(FileNumber)
  | withdraw(FileNumber)
  | restore(FileNumber)
  | pin(Spot, FileNumber)
  | unpin(FileNumber)
  | dismiss(Spot)
  | lose_power

type Actions = List<Action> where it.size <= 10

// The last of `spots` is its current address.
data ModelFile {
  id: Text,
  spots: List<Spot>,
  audience: Audience,
  content: Text,
  reason: Text? = none,
  history: List<(Spot, Audience)> = [],  // after each step
  pins: Map<Spot, Text> = Map(),         // their ids
}

fn take_action(admin: TestClient, edit files: List<ModelFile>, action: Action, step: Int) {
  match action {
    :upload(spot, audience) => {
      reply = try_upload(admin, spot.address, audience.name)
      is_taken = files.any(file => file.spots.has(spot))
      expect reply.status() == if is_taken { 409 } else { 201 }
      if not is_taken {
        files.push(ModelFile {
          id: reply.text_at("id"),
          spots: [spot],
          audience,
          content: "content of {spot.address}",
        })
      }
    }
    :rename(at, spot) if at < files.size => {
      is_taken = files.any(file => file.id != files[at].id and file.spots.has(spot))
      expect rename(admin, files[at].id, spot.address).status() == if is_taken { 409 } else { 200 }
      if not is_taken { files[at].spots.push(spot) }
    }
    :restrict(at, audience) if at < files.size => {
      set_audience(admin, files[at].id, audience.name)
      files[at].audience = audience
    }
    :replace(at) if at < files.size => {
      files[at].content = "content {step}"
      expect admin.put("/attachments/{files[at].id}/content", files[at].content, :text).status()
        == 200
    }
    :withdraw(at) if at < files.size => {
      files[at].reason = "reason {step}"
      withdraw(admin, files[at].id, "reason {step}")
    }
    :restore(at) if at < files.size => {
      files[at].reason = none
      expect admin.delete("/attachments/{files[at].id}/withdrawal").status() == 200
    }
    :pin(spot, at) if at < files.size => {
      reply = pin(admin, spot.address, files[at].spots[0].address, other_version: true)
      is_taken = files.any(file => file.spots.has(spot) or file.pins.has(spot))
      expect reply.status() == if is_taken { 409 } else { 201 }
      if not is_taken { files[at].pins[spot] = reply.text_at("id") }
    }
    :unpin(at) if at < files.size => {
      for _, id in files[at].pins { expect admin.delete("/pins/{id}").status() == 204 }
      files[at].pins = Map()
    }
    :dismiss(spot) => _ = dismiss(admin, spot.address)
    :lose_power => {
      power_loss()
      start([])
    }
    else => {}
  }

  for edit file in files {
    file.history.push((file.spots[file.spots.size - 1], file.audience))
  }
}

// Follows the link to its end, and returns the status, and the content or the reason.
fn outcome(client: TestClient, link: Str) -> Text {
  reply = follow(link, client)
  match reply.status() {
    200 => "200 {reply.body}"
    410 => "410 {reply.text_at("reason")}"
    status => "{status} {reply.json_at("choices")}"
  }
}

fn ModelFile.outcome(self) -> Text {
  if @reason is some(reason) { "410 {reason}" } else { "200 {@content}" }
}

// How a spot's address is sent: as it is, at the end of a sentence, in capitals, or with the next
// words.
type Form = exact | whole | respelled | run_on

fn modeled_outcome(files: [ModelFile], clearance: Audience, spot: Spot, form: Form) -> Text {
  readable = files.filter(it => Int(it.audience) <= Int(clearance))
  if readable.first_where(it => it.spots.has(spot)) is some(file) {
    was_readable =
      file.history.any(((then, audience)) => then == spot and Int(audience) <= Int(clearance))
    return if was_readable or form is not :respelled { file.outcome() } else { "404 []" }
  }

  is_hidden_address = form is :exact and files.any(it => it.spots.has(spot))
  if is_hidden_address or form is :respelled | :run_on { return "404 []" }
  readable.first_where(it => it.pins.has(spot))?.outcome() else "404 []"
}

test "exact and damaged links end where a plain list of files says, whatever staff do" (
  first: Audience,
  actions: Actions,
) {
  set_time_limit(120s)
  with_server(() => {
    admin = log_in("admin")
    clients = [anonymous(), member("customer"), admin]
    var files = List<ModelFile>()
    take_action(admin, edit files, :upload(:plain, first), 0)
    for step, action in actions {
      take_action(admin, edit files, action, step)
      for clearance in Audience.all {
        for spot in Spot.all {
          exact = link_to(spot.address)
          for at, link in [exact[..], "{exact}).", exact.upper_ascii(), "{exact}%20for%20details"] {
            expected = modeled_outcome(files, clearance, spot, Form.all[at])
            expect outcome(clients[Int(clearance)], link) == expected
          }
        }
      }
    }
  })
}
