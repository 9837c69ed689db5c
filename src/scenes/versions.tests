// Links that have lost a version, a revision letter or a label, or that have another file's.
import server/scenarios
import ../scenes { log_in, told, upload, with_server }

with scenarios

test "a version in what looks like a parameter is kept, if an ending begins with a digit" {
  with_server(() => {
    admin = log_in("admin")
    for address in ["fw-1.0b.zip", "tool-4.0-beta.zip", "kit.7z"] { _ = upload(admin, address) }
    for link in ["fw-1.0b#rev=2.zip", "tool-4.0-beta#rev=2.zip", "kit#rev=2.7z"] {
      expect told(link.percent_encode()) == "404 []"
    }

    expect told("fw-1.0b.zip?ref=site2.com".percent_encode()) == "302 fw-1.0b.zip"
    expect told("kit.7z&from=mail2".percent_encode()) == "302 kit.7z"
  })
}

test "a link to one revision of a .7z archive isn't offered another" {
  with_server(() => {
    _ = upload(log_in("admin"), "firmware#rev=3.7z")
    expect told("firmware%23rev%3D2.7z") == "404 []"
    expect told("firmware%23rev%3D3.7z.") == "302 firmware%23rev%3D3.7z"
  })
}

test "a mistyped revision letter gets a choice, and other damage a redirect" {
  with_server(() => {
    _ = upload(log_in("admin"), "PumpRevBGuide.pdf")
    for link in ["PumpRevAGuide.pdf", "pumprevaguide.pdf", "PumpRevGuide.pdf"] {
      expect told(link) == "404 [PumpRevBGuide.pdf]"
    }

    for link in ["pump-rev-b-guide.pdf", "PumpRevBGiude.pdf", "PumpRevBGui"] {
      expect told(link) == "302 PumpRevBGuide.pdf"
    }
  })
}

test "a revision letter that's misread or cut off gets a choice, and other capitals don't" {
  with_server(() => {
    admin = log_in("admin")
    for address in ["rev-I.pdf", "manual-revB.pdf", "USB-Guide.PDF"] { _ = upload(admin, address) }
    expect told("rev-L.pdf") == "404 [rev-I.pdf]"
    expect told("manual-rev") == "404 [manual-revB.pdf]"
    expect told("manuaI-revB.pdf") == "302 manual-revB.pdf"
    expect told("USB-Guide") == "302 USB-Guide.PDF"
  })
}

test "a link that's cut off between a number and its label gets a choice" {
  with_server(() => {
    admin = log_in("admin")
    for address in ["tool-4.0-beta.zip", "kit-2.1.tar.gz", "setup (1).pdf"] {
      _ = upload(admin, address)
    }

    for link in ["tool-4.0", "tool-4.0-"] { expect told(link) == "404 [tool-4.0-beta.zip]" }
    expect told("tool-4.0-beta") == "302 tool-4.0-beta.zip"
    expect told("kit-2.1") == "302 kit-2.1.tar.gz"
    expect told("setup%20(1)") == "302 setup%20%281%29.pdf"
  })
}
