// Links that the router can't read.
import server/scenarios { anonymous }
import ../scenes { follow, log_in, upload, with_server, withdraw }

with scenarios

test "a file is reached even by a link that the router can't read" {
  with_server(() => {
    admin = log_in("admin")
    for address in ["guides/café menu.pdf", "100% cotton.pdf"] { _ = upload(admin, address) }
    for link in [
      "guides%2Fcaf%C3%A9%20menu.pdf",
      "guides/caf%E9%20menu.pdf?from=mail",
      "guides/caf%C3%A9%20menu%2",
      "guides/caf%C3%A9%20menu%",
      "guides/caf%C3%A9%0D%0Amenu.pdf",
      "guides\\caf%C3%A9%20menu.pdf",
      "guides//caf%C3%A9%20menu.pdf",
    ] {
      expect follow("/files/{link}").body == "content of guides/café menu.pdf"
    }

    for link in [
      "/files/100%%20cotton.pdf", "/FILES/100%25%20COTTON.PDF", "/files%2F100%25%20cotton.pdf",
    ] {
      expect follow(link).body == "content of 100% cotton.pdf"
    }
  })
}

test "a link that the router can't read isn't taken for a twin whose name has escapes" {
  with_server(() => {
    admin = log_in("admin")
    for twin in ["d/a%20b.pdf", "d%2Fa%20b.pdf"] { _ = upload(admin, twin) }
    withdraw(admin, upload(admin, "d/a b.pdf"))
    for link in [
      "/FILES/d/a%20b.pdf", "/files//d/a%20b.pdf", "/files/d//a%20b.pdf", "/files%2Fd/a%20b.pdf",
      "/files/d%2Fa%20b.pdf",
    ] {
      expect follow(link).status() == 410
    }

    expect follow("/FILES/d/a%2520b.pdf").body == "content of d/a%20b.pdf"
  })
}

table Shard       | text: Str {
  letter          | "a"
  slash           | "/"
  dot             | "."
  semicolon       | ";"
  backslash       | "\\"
  percent         | "%"
  space           | "%20"
  encoded_dot     | "%2e"
  encoded_slash   | "%2F"
  encoded_percent | "%25"
  encoded_back    | "%5C"
  line_break      | "%0A"
  latin_1         | "%E9"
  utf_8           | "%C3%A9"
}

test "any unreadable link gets one redirect, to one that the download route answers" {
  with_server(() => {
    for prefix in ["/files/", "/FILES%2F"] {
      for first in Shard.all {
        for second in Shard.all {
          for third in ["", ".", "/a", ";", "%2e"] {
            path = "{first.text}{second.text}{third}"
            var reply = anonymous().get("{prefix}{path}")
            if path.split('/').all(part => part == "")
                or path.split('/').any(part => part is "." | "..") {
              expect reply.status() is 400 | 404 | 308
              continue
            }

            if reply.status() == 302 { reply = anonymous().get(reply.header("location")) }
            expect reply.status() == 404 and reply.text_at("error") == "not_found"
          }
        }
      }
    }
  })
}

test "other unreadable requests are refused as usual" {
  with_server(() => {
    expect anonymous().get("/files/../healthz").status() == 400
    expect anonymous().get("/attachments/a%2Fb").status() == 400
    expect anonymous().post("/files/a%2Fb", "").status() == 400
    expect anonymous().post("/files/a", "").status() == 405
    expect anonymous().get("/elsewhere").status() == 404
  })
}
