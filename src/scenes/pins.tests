// Pinning a link to a file, and what the link then gets.
import json
import tasks
import server/scenarios { anonymous, power_loss, start }
import ../scenes {
  follow, link_to, listed, member, pin, refusal, rename, set_audience, told, try_upload, upload,
  with_server, withdraw,
}

with scenarios

test "a pin is listed with its file's current address, until it's deleted" {
  with_server(() => {
    editor = member("editor")
    _ = rename(editor, upload(editor, "old.pdf", "staff"), "new.pdf")
    created = pin(editor, "box", "old.pdf")
    id = created.text_at("id")
    expect created.status() == 201
    expect created.body
      == json.object().put("id", id).put("link", "box").put("address", "new.pdf").finish()

    power_loss()
    start([])
    expect editor.get("/pins").json_at("pins") == "[{created.body}]"
    expect editor.delete("/pins/{id}").status() == 204
    expect editor.delete("/pins/{id}").status() == 404
    expect editor.get("/pins").json_at("pins") == "[]"
  })
}

test "a pin gets the first refusal that applies" {
  with_server(() => {
    editor = member("editor")
    _ = rename(editor, upload(editor, "old.pdf", "staff"), "new.pdf")
    _ = upload(editor, "kit-2.zip")
    for link in ["", "é".repeat(512) + "a"] { expect pin(editor, link, "none.pdf").status() == 400 }
    for body in [`{"link":"a"}`, `{"address":"new.pdf"}`, `{"link":"a","address":"../a"}`] {
      expect editor.post("/pins", body).status() == 400
    }

    expect pin(editor, "new.pdf", "none.pdf").status() == 404
    for link in ["é".repeat(512), "taken"] { expect pin(editor, link, "new.pdf").status() == 201 }
    _ = upload(editor, "taken")
    for link in ["old.pdf", "new.pdf", "kit-2.zip", "taken"] {
      expect refusal(pin(editor, link, "kit-2.zip")) == "409 address_taken"
    }

    expect refusal(pin(editor, "é".repeat(512), "kit-2.zip")) == "409 already_exists"
    expect refusal(pin(editor, "kit", "kit-2.zip")) == "400 changes_version"

    expect pin(editor, "recall.p", "new.pdf").status() == 201
    withdraw(editor, upload(editor, "recall.pdf", "staff"))
    expect refusal(pin(editor, "recall.p", "kit-2.zip")) == "409 already_exists"
    expect refusal(pin(editor, "recall.pd", "kit-2.zip")) == "409 matches_withdrawn"
  })
}

test "a pin's version is that of the repaired link, and of the file's current address" {
  with_server(() => {
    editor = member("editor")
    _ = rename(editor, upload(editor, "kit-1.zip"), "kit-2.zip")
    _ = upload(editor, "a%20b.pdf")
    expect refusal(pin(editor, "box-1", "kit-1.zip")) == "400 changes_version"
    expect pin(editor, "the%20box-2&from=2027", "kit-1.zip").status() == 201
    expect pin(editor, "A%20b.pd", "a%20b.pdf").status() == 201
  })
}

test "a pin leads to another version if the editor says so" {
  with_server(() => {
    (editor, firmware) = (member("editor"), "firmware-3.4.12.zip")
    _ = upload(editor, firmware)
    expect refusal(pin(editor, "firmware-3.4", firmware)) == "400 changes_version"
    expect pin(editor, "firmware-3.4", firmware, other_version: true).status() == 201
    expect told("firmware-3.4") == "302 {firmware}"
    expect told("firmware-3.4.1") == "404 []"
    expect pin(editor, "fw/3.4.12", firmware).status() == 201
  })
}

test "when a link is pinned twice at once, it's saved once" {
  with_server(() => {
    editor = member("editor")
    for address in ["a", "b"] { _ = upload(editor, address) }
    statuses = simulate(only: [], () => tasks.map(["a", "b"], to => pin(editor, "x", to).status()))
    expect statuses.sorted() == [201, 409] and editor.get("/pins").int_at("pins.size") == 1
  })
}

test "a pinned link follows its file through damage and renames, but isn't searched" {
  with_server(() => {
    editor = member("editor")
    file = upload(editor, "guides/setup.pdf")
    expect pin(member("writer"), "box/start-here", "guides/setup.pdf").status() == 403
    id = pin(editor, "box/start-here", "guides/setup.pdf").text_at("id")
    for link in ["box/start-here", "box/start-here).", "box/start%252Dhere"] {
      expect told(link) == "302 guides/setup.pdf"
    }

    for link in ["box/start-her", "box/Start-Here"] { expect told(link) == "404 []" }

    _ = rename(editor, file, "guides/begin.pdf")
    power_loss()
    start([])
    expect told("box/start-here") == "302 guides/begin.pdf"
    expect editor.get("/pins").text_at("pins.0.address") == "guides/begin.pdf"
    for status in [204, 404] { expect editor.delete("/pins/{id}").status() == status }
    expect told("box/start-here") == "404 []"
  })
}

test "a pin overrules a guess, and gives way to an upload" {
  with_server(() => {
    editor = member("editor")
    (kit, removal, link) =
      ("guides/mounting-kit.pdf", "guides/removal.pdf", "guides/dmounting-kit.pdf")
    for address in [kit, removal] { _ = upload(editor, address) }
    expect told(link) == "302 {kit}"
    expect pin(editor, link, removal).status() == 201
    expect told(link) == "302 {removal}"

    expect refusal(pin(editor, link, removal)) == "409 already_exists"
    expect refusal(pin(editor, kit, removal)) == "409 address_taken"
    expect pin(editor, "x", "guides/none.pdf").status() == 404

    expect try_upload(editor, link).status() == 201
    expect anonymous().get("/files/{link}").body == "content of {link}"
    expect told("{link}.") == "302 {link}"
  })
}

test "a pin wins over an address that takes more repair" {
  with_server(() => {
    editor = member("editor")
    for address in ["Q&A.pdf", "faq.pdf"] { _ = upload(editor, address) }
    expect pin(editor, "Q&amp;A.pdf", "faq.pdf").status() == 201
    for link in ["Q&amp;A.pdf", "Q&amp;amp;A.pdf"] { expect told(link) == "302 faq.pdf" }
    expect told("Q&A.pdf") == "200"
    expect told("Q&A.pdf.") == "302 Q%26A.pdf"
  })
}

test "a pin only counts for those who may read its file" {
  with_server(() => {
    (editor, customer) = (member("editor"), member("customer"))
    _ = upload(editor, "guides/licence.pdf")
    keys = upload(editor, "portal/keys.pdf", "customers")
    links = ["guides/licence.pd", "my-keys"]
    for link in links {
      expect pin(editor, link, "portal/keys.pdf").status() == 201
      expect told(link, customer) == "302 portal/keys.pdf"
    }

    expect links.map(link => told(link)) == ["302 guides/licence.pdf", "404 []"]
    expect listed(editor) == ["my-keys public 1"]

    set_audience(editor, keys, "public")
    for link in links { expect told(link) == "302 portal/keys.pdf" }
    expect listed(editor).is_empty()
  })
}

test "a pin leads past no withdrawn file, and reports its own" {
  with_server(() => {
    editor = member("editor")
    (recall, advice) = (upload(editor, "safety/recall.pdf"), upload(editor, "safety/advice.pdf"))
    expect pin(editor, "safety/recal.pdf", "safety/advice.pdf").status() == 201
    expect told("safety/recal.pdf") == "302 safety/advice.pdf"

    withdraw(editor, recall)
    expect told("safety/recal.pdf") == "410 safety/recall.pdf"
    expect refusal(pin(editor, "safety/recall.pd", "safety/advice.pdf")) == "409 matches_withdrawn"
    expect pin(editor, "safety/recall.pd", "safety/recall.pdf").status() == 201

    expect editor.delete("/attachments/{recall}/withdrawal").status() == 200
    withdraw(editor, advice)
    expect told("safety/recal.pdf") == "410 safety/advice.pdf"
    expect told("safety/recall.pd") == "302 safety/recall.pdf"
  })
}

test "a pin on a link with extra slashes counts as one on the link without them" {
  with_server(() => {
    (editor, setup, printers) = (member("editor"), "guides/setup.pdf", "guides/printers.pdf")
    (_, id) = (upload(editor, setup), upload(editor, printers))
    links = ["guides//Setup.pdf", "box//start-here", "/box/start"]
    for link in links { expect pin(editor, link, printers).status() == 201 }
    for link in links {
      expect follow("/files/{link}").body == "content of {printers}"
    }

    expect told("box/start-here") == "302 {printers}"

    for link in ["box/start-here", "box///start-here"] {
      expect refusal(pin(editor, link, printers)) == "409 already_exists"
    }

    expect refusal(pin(editor, "guides//setup.pdf", printers)) == "409 address_taken"
    expect pin(editor, "//", printers).status() == 400
    expect follow("/files/guides//setup.pdf").body == "content of {setup}"

    withdraw(editor, id)
    gone = follow("/files/guides//Setup.pdf")
    expect gone.status() == 410 and gone.text_at("address") == printers
  })
}

test "a final slash makes another link, which can have its own pin" {
  with_server(() => {
    editor = member("editor")
    for address in ["setup.pdf", "faq.pdf"] { _ = upload(editor, address) }
    (first, second) =
      (pin(editor, "/box//start", "setup.pdf"), pin(editor, "box/start/", "faq.pdf"))
    expect first.status() == 201 and second.status() == 201
    expect refusal(pin(editor, "box//start//", "faq.pdf")) == "409 already_exists"

    list = editor.get("/pins")
    expect List.filled_by(list.int_at("pins.size"), at => list.text_at("pins.{at}.link"))
      == ["/box//start", "box/start/"]
    for link in ["box/start", "box/start."] { expect told(link) == "302 setup.pdf" }
    expect told("box/start/") == "302 faq.pdf"

    expect editor.delete("/pins/{second.text_at("id")}").status() == 204
    expect told("box/start/") == "302 setup.pdf"
  })
}

// Each spelling of a link that's written with one slash between its parts.
fn with_extra_slashes(link: Str) -> List<Text> {
  [link, "/{link}", link.replace("/", "//"), "//{link.replace("/", "///")}"]
}

// This goes through the router, since that's where a link can change before its pin is looked for.
test "no extra slash, in a link or in its pin, makes the link miss that pin" {
  with_server(() => {
    editor = member("editor")
    for address in ["guides/setup.pdf", "guides/printers.pdf"] { _ = upload(editor, address) }
    for link in [
      "guides/Setup.pdf",
      "guides/setup.pdf/",
      "guides/setup.pdf).",
      "a/b/c/",
      "é/100% #1?;",
      "a%20b/c",
      "a\\b/c/",
      "a/\t",
      "a;./b",
      "{"é".repeat(500)}/a",
    ] {
      spellings = with_extra_slashes(link)
      for pinned in spellings {
        id = pin(editor, pinned, "guides/printers.pdf", other_version: true).text_at("id")
        for sent in spellings {
          expect follow(link_to(sent)).body == "content of guides/printers.pdf"
          expect refusal(pin(editor, sent, "guides/setup.pdf")) == "409 already_exists"
        }

        expect editor.delete("/pins/{id}").status() == 204
      }
    }
  })
}
