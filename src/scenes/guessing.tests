// What a damaged or mistyped link gets.
import server/scenarios { anonymous }
import ../scenes {
  listed, log_in, member, proposed, redirection, set_audience, told, upload, with_server, withdraw,
}

with scenarios

test "a clear case is redirected, a doubtful one gets choices, and a withdrawn one is reported" {
  with_server(() => {
    admin = log_in("admin")
    for address in ["guides/quick start.pdf", "guide-en.pdf", "guide-es.pdf"] {
      _ = upload(admin, address)
    }

    withdraw(admin, upload(admin, "wiring.pdf"))
    guest = anonymous()
    for link in ["guides/quick%2520start.pdf", "Guides/QuickStart.pdf).", "guides/quick%20sta"] {
      expect redirection(guest.get("/files/{link}")) == "302 /files/guides/quick%20start.pdf"
    }

    doubtful = guest.get("/files/guide-e")
    expect doubtful.status() == 404 and doubtful.int_at("choices.size") == 2
    expect doubtful.json_at("choices.0")
      == `{"address":"guide-en.pdf","url":"/files/guide-en.pdf","likeness":"cut_off","withdrawn":false}`

    gone = guest.get("/files/Wiring.pdf")
    expect gone.status() == 410 and gone.text_at("address") == "wiring.pdf"
  })
}

test "HTML's escapes are undone, unless they name no character" {
  with_server(() => {
    admin = log_in("admin")
    for address in ["Bob's guide.pdf", "Q&A.pdf"] { _ = upload(admin, address) }
    for escape in ["%26%23039%3B", "%26%23x27%3B", "&apos;"] {
      expect told("Bob{escape}s%20guide.pdf") == "302 Bob%27s%20guide.pdf"
    }

    for link in ["Q&amp;amp;A.pdf", "Q%26%23038%3BA.pdf"] { expect told(link) == "302 Q%26A.pdf" }
    expect told("Q%26%2399999999%3BA.pdf") == "404 []"
  })
}

test "no more layers of HTML's escapes are undone than it takes to reach an address" {
  with_server(() => {
    admin = log_in("admin")
    _ = upload(admin, "Q&A.pdf")
    withdraw(admin, upload(admin, "Q&amp;A.pdf"))
    expect told("Q&amp;amp;amp;A.pdf") == "410 Q&amp;A.pdf"
    expect told("Q&A.pdf") == "200"
  })
}

test "a link to an archive is only offered its signature, even if a number comes before the dot" {
  with_server(() => {
    admin = log_in("admin")
    for (link, rest) in [("firmware-2.7z", ".sig"), ("part-v1.3mf", ".txt"), ("fw-1.0b", ".zip")] {
      _ = upload(admin, "{link}{rest}")
      expect told(link) == "404 [{link}{rest}]"
    }

    for link in ["setup-2.1", "tool-4.0-beta"] {
      _ = upload(admin, "{link}.zip")
      expect told(link) == "302 {link}.zip"
    }
  })
}

test "a withdrawn file of the same name makes a typo doubtful, at any depth and in any crowd" {
  with_server(() => {
    admin = log_in("admin")
    _ = upload(admin, "painter/en/manual.pdf")
    withdraw(admin, upload(admin, "printer/manual.pdf"))
    expect told("printer/en/manual.pdf") == "404 [painter/en/manual.pdf printer/manual.pdf]"
    expect anonymous().get("/files/printer/en/manual.pdf").json_at("choices.1.withdrawn") == "true"
    expect told("Painter/EN/manual.pdf") == "302 painter/en/manual.pdf"
    expect told("old/painter/en/manual.pdf") == "404 [painter/en/manual.pdf]"

    for letter in "abcdefghijklmnopqrstu".chars {
      _ = upload(admin, "{letter}{letter}{letter}/en/manual.pdf")
    }

    expect told("printer/en/manual.pdf").starts_with("404 [painter/en/manual.pdf ")
  })
}

test "a typo is redirected past a file of the same name that's live or hidden" {
  with_server(() => {
    admin = log_in("admin")
    _ = upload(admin, "painter/en/manual.pdf")
    id = upload(admin, "printer/manual.pdf")
    expect told("printer/en/manual.pdf") == "302 painter/en/manual.pdf"
    set_audience(admin, id, "staff")
    withdraw(admin, id)
    expect told("printer/en/manual.pdf") == "302 painter/en/manual.pdf"
  })
}

test "a typo that has become doubtful is listed, and counts for a proposal" {
  with_server(() => {
    editor = member("editor")
    _ = upload(editor, "painter/en/manual.pdf")
    withdraw(editor, upload(editor, "printer/manual.pdf"))
    for _ in 0..2 { _ = told("printer/en/manual.pdf") }
    expect listed(editor) == ["printer/en/manual.pdf public 2"]
    expect proposed(editor) == ["printer/>painter/ 2"]
  })
}

test "a browser gets pages, in which names and reasons are escaped" {
  with_server(() => {
    admin = log_in("admin")
    _ = upload(admin, "setup <i>.pdf")
    withdraw(admin, upload(admin, "setup.png"), "<script>")
    browser = anonymous().with_header("accept", "text/html,*/*;q=0.8")

    choices = browser.get("/files/setu")
    expect choices.status() == 404 and choices.header("content-type").starts_with("text/html")
    expect choices.body.contains("/files/setup%20%3Ci%3E.pdf'>setup &lt;i&gt;.pdf</a></li>")
    expect choices.body.contains("setup.png</a> (withdrawn)")

    gone = browser.get("/files/setup.png")
    expect gone.status() == 410 and gone.body.contains("&lt;script&gt;")
    expect browser.get("/files/nothing").body.contains("Check that you have the whole link")
  })
}

test "a notice says that it varies with what the client accepts" {
  with_server(() => {
    admin = log_in("admin")
    _ = upload(admin, "setup.pdf")
    withdraw(admin, upload(admin, "recall.pdf"))
    for media_type in ["text/html", "application/json"] {
      for (link, status) in [("recall.pdf", 410), ("nothing.zip", 404)] {
        reply = anonymous().with_header("accept", media_type).get("/files/{link}")
        expect reply.status() == status and reply.header("content-type").starts_with(media_type)
        expect reply.header("vary") == "accept"
      }
    }
  })
}

test "HEAD gets each kind of answer, with no body" {
  with_server(() => {
    admin = log_in("admin")
    _ = upload(admin, "setup.pdf")
    withdraw(admin, upload(admin, "recall.pdf"))
    replies = ["setup.pdf", "Setup.pdf", "recall.pdf", "nothing.zip"].map(
      link => anonymous().call("HEAD", "/files/{link}", "")
    )
    expect replies.map(it => it.status()) == [200, 302, 410, 404]
    expect redirection(replies[1]) == "302 /files/setup.pdf"
    expect replies.all(it => it.body == "")
  })
}
