// Links that have run into the next words of their sentence.
import server/scenarios
import ../scenes { listed, log_in, member, pin, rename, told, upload, with_server, withdraw }

with scenarios

test "an address that has run into the next words is redirected to" {
  with_server(() => {
    _ = upload(log_in("admin"), "guides/setup.pdf")
    for text in [
      " for details", "Thanks", ".Thanks again", ", and call us", "; then restart",
      ") and/or ask us", " ok", ".pdf",
    ] {
      expect told("guides/setup.pdf{text}") == "302 guides/setup.pdf"
    }
  })
}

test "run-on text may be the next sentence, unless that has a number or looks like a file name" {
  with_server(() => {
    _ = upload(log_in("admin"), "setup.pdf")
    for text in [". Thanks", ".Thanks again", " for details. Thanks", ".pdf"] {
      expect told("setup.pdf{text}") == "302 setup.pdf"
    }

    for text in [". See page 3", ", see example.com"] { expect told("setup.pdf{text}") == "404 []" }
  })
}

test "damage is undone in front of run-on text, but no other case or typo is looked for" {
  with_server(() => {
    admin = log_in("admin")
    for address in ["guides/Quick Start.pdf", "Q&A.pdf"] { _ = upload(admin, address) }
    for link in [
      "guides/Quick%2520Start.pdf%2520for%2520details",
      "guides/Quick Start.pdfThanks).",
    ] {
      expect told(link) == "302 guides/Quick%20Start.pdf"
    }

    expect told("Q&amp;A.pdf for details") == "302 Q%26A.pdf"
    for address in ["guides/quick start.pdf", "guides/Quick Satrt.pdf"] {
      expect told("{address} for details") == "404 []"
    }
  })
}

test "a longer extension isn't run-on text, and an address with none has no run-on text" {
  with_server(() => {
    admin = log_in("admin")
    for address in ["report.doc", "setup.zip", "tools/readme"] { _ = upload(admin, address) }
    expect told("report.docx") == "404 [report.doc]"
    for link in [
      "report.docx for details",
      "setup.zip.sig",
      "setup.zipthanks",
      "tools/readme for details",
    ] {
      expect told(link) == "404 []"
    }
  })
}

test "run-on text and glued-on parameters each have their own idea of an extension" {
  with_server(() => {
    admin = log_in("admin")
    for address in ["отчёт.док", "tool-4.0-beta", "disk.001"] { _ = upload(admin, address) }
    for (address, text) in [
      ("отчёт.док", " for details"),
      ("отчёт.док", "&from=mail"),
      ("tool-4.0-beta", " for details"),
      ("disk.001", "&from=mail"),
    ] {
      expect told("{address}{text}".percent_encode()) == "302 {address.percent_encode()}"
    }

    for link in ["отчёт.док&ref=site2.com", "disk.001 for details"] {
      expect told(link.percent_encode()) == "404 []"
    }
  })
}

test "run-on text may follow a former address, or a withdrawn file's" {
  with_server(() => {
    admin = log_in("admin")
    id = upload(admin, "guides/start.pdf")
    _ = rename(admin, id, "guides/begin.pdf")
    expect told("guides/start.pdf for details") == "302 guides/begin.pdf"
    withdraw(admin, id)
    expect told("guides/begin.pdfThanks") == "410 guides/begin.pdf"
  })
}

test "run-on text only leads to a file for those who may read it" {
  with_server(() => {
    _ = upload(log_in("admin"), "portal/keys.pdf", "customers")
    expect told("portal/keys.pdf for details", member("customer")) == "302 portal/keys.pdf"
    expect told("portal/keys.pdf for details") == "404 []"
  })
}

test "the longest address before run-on text wins, unless another file is offered" {
  with_server(() => {
    (admin, guide, notes) = (log_in("admin"), "node.js setup guide.pdf", "node.js setup notes.txt")
    for address in ["node.js", guide, notes] { _ = upload(admin, address) }
    expect told("node.js for details") == "302 node.js"
    expect told("{guide} for details") == "302 node.js%20setup%20guide.pdf"
    expect told("node.js setup") == "404 [{guide} {notes}]"
  })
}

test "run-on text doesn't swallow the rest of a withdrawn file's longer name" {
  with_server(() => {
    admin = log_in("admin")
    _ = upload(admin, "node.js")
    withdraw(admin, upload(admin, "node.js guide.pdf"))
    expect told("node.js guide.pdf. Thanks") == "410 node.js guide.pdf"
    for link in [
      "node.js guide.pdfthanks",
      "node.js guide.pdf(see)",
      "node.js guide.pdf/download",
      "node.js giude.pdf for details",
      "node.js other.pdf",
    ] {
      expect told(link) == "404 []"
    }

    expect told("node.js for details") == "302 node.js"
  })
}

test "a link to a live file isn't told that a shorter address is withdrawn" {
  with_server(() => {
    admin = log_in("admin")
    withdraw(admin, upload(admin, "node.js"))
    _ = upload(admin, "node.js guide.pdf")
    expect told("node.js guide.pdf. Thanks") == "302 node.js%20guide.pdf"
    expect told("node.js guide.pdfthanks") == "404 []"
  })
}

test "run-on text swallows neither another revision's name, nor one with no extension" {
  with_server(() => {
    admin = log_in("admin")
    for address in ["node.js", "node.js manual RevB.pdf"] { _ = upload(admin, address) }
    withdraw(admin, upload(admin, "node.js guide"))
    for link in ["node.js manual RevA.pdf for details", "node.js guidethanks"] {
      expect told(link) == "404 []"
    }
  })
}

test "a pin overrules run-on text, and isn't looked for in front of it" {
  with_server(() => {
    editor = member("editor")
    for address in ["guides/setup.pdf", "guides/printers.pdf"] { _ = upload(editor, address) }
    for link in ["guides/setup.pdf for printers", "box/kit.pdf"] {
      expect pin(editor, link, "guides/printers.pdf").status() == 201
    }

    expect told("guides/setup.pdf for printers") == "302 guides/printers.pdf"
    expect told("box/kit.pdf for details") == "404 []"
  })
}

test "a link with run-on text leaves the list once its file is there" {
  with_server(() => {
    editor = member("editor")
    for _ in 0..2 { expect told("guides/setup.pdf for details") == "404 []" }
    expect listed(editor) == ["guides/setup.pdf for details public 2"]
    _ = upload(editor, "guides/setup.pdf")
    expect listed(editor).is_empty()
  })
}
