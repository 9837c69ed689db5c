// The known limits that README.md gives. If one of these fails, the limit may be gone.
import server/scenarios
import ../scenes { follow, listed, log_in, member, proposed, told, upload, with_server }

with scenarios

test "twenty files whose number has a letter more hide a cut-off link's choice" {
  with_server(() => {
    admin = log_in("admin")
    _ = upload(admin, "form-1040.pdf")
    for letter in "abcdefghijklmnopqrs".chars { _ = upload(admin, "form-1040a-d{letter}.pdf") }
    expect told("form-1040") == "404 [form-1040.pdf]"
    _ = upload(admin, "form-1040a-fr.pdf")
    expect told("form-1040") == "404 []"
  })
}

test "two pairs of damage, and an escape that's pasted as it is, find nothing" {
  with_server(() => {
    admin = log_in("admin")
    for address in ["Quick Start Guide.pdf", "café.pdf", "docs/quick%20start.pdf"] {
      _ = upload(admin, address)
    }

    for link in ["Quick%20Start%2...", "cafÃ©.pdf”".percent_encode(), "docs/quick%20start.pdf"] {
      reply = follow("/files/{link}")
      expect reply.status() == 404 and reply.json_at("choices") == "[]"
    }
  })
}

test "a file that shares more final folders pushes out its live namesakes" {
  with_server(() => {
    editor = member("editor")
    _ = upload(editor, "printers/manual.pdf")
    for _ in 0..2 {
      expect told("printers/en/manual.pdf") == "404 [printers/manual.pdf]"
    }

    expect listed(editor) == ["printers/en/manual.pdf public 2"]
    expect proposed(editor) == ["printers/en/>printers/ 2"]

    _ = upload(editor, "scanners/en/manual.pdf")
    expect proposed(editor) == ["printers/>scanners/ 2"]
    expect told("printers/en/manual.pdf") == "404 [scanners/en/manual.pdf]"
  })
}

test "a sign, a leading point or a revision in run-on text doesn't stop a redirect" {
  with_server(() => {
    admin = log_in("admin")
    cases = [
      ("lens+2.0.pdf", "lens-2.0.pdf"),
      ("drill-.5mm.pdf", "drill-5mm.pdf"),
      ("setup.pdf, Rev B", "setup.pdf"),
    ]

    for (_, address) in cases { _ = upload(admin, address) }
    for (link, address) in cases { expect told(link.percent_encode()) == "302 {address}" }
  })
}
