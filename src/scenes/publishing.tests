// Uploading, renaming and listing files, and downloading them by an exact address.
import tasks
import server/scenarios { anonymous, power_loss, start }
import ../scenes {
  follow, link_to, log_in, member, redirection, rename, sign_up, try_upload, upload, with_server,
}

with scenarios

test "an upload is described in its reply" {
  with_server(() => {
    reply = try_upload(log_in("admin"), "guides/setup.txt")
    expect reply.status() == 201
    expect reply.text_at("address") == "guides/setup.txt"
    expect reply.text_at("media_type") == "text/plain"
    expect reply.int_at("size") == "content of guides/setup.txt".size
  })
}

test "an upload needs a writer, a valid address and an audience" {
  with_server(() => {
    admin = log_in("admin")
    expect try_upload(anonymous(), "a.txt").status() == 401
    expect try_upload(sign_up("ann"), "a.txt").status() == 403
    expect try_upload(admin, "../a.txt").status() == 400
    expect try_upload(admin, "a.txt", audience: "friends").status() == 400
    expect admin.post("/attachments?address=a.txt", "a", :text).status() == 400
  })
}

test "a file is downloaded from its exact address, even after a power loss" {
  with_server(() => {
    admin = log_in("admin")
    addresses = ["setup.txt", "Setup.txt", "a b.txt", "a%20b.txt", "é/100% #1?;.txt", "%2e%2e/a"]
    for address in addresses { _ = upload(admin, address) }

    power_loss()
    start([])
    for address in addresses {
      expect anonymous().get(link_to(address)).body == "content of {address}"
    }

    expect anonymous().get("/files/setup.txt").header("content-disposition").contains("setup.txt")
    expect anonymous().get("/files/nothing.zip").status() == 404
  })
}

test "whatever address is accepted can be downloaded" {
  with_server(() => {
    admin = log_in("admin")
    for head in [
      ".",
      "..",
      "...",
      " ",
      ". ",
      ".. ",
      " .",
      "%2e",
      "%2f",
      "%5c",
      "%00",
      "\u{85}",
      "\u{ff0f}",
    ] {
      for end in ["", ";", ";a", "/a", "?", "#"] {
        address = "{head}{end}"
        match try_upload(admin, address).status() {
          201 => expect anonymous().get(link_to(address)).body == "content of {address}"
          status => expect status == 400 and head is "." | ".."
        }
      }
    }
  })
}

test "an address that the router would refuse is given to no file" {
  with_server(() => {
    admin = log_in("admin")
    id = upload(admin, "a;.pdf")
    expect anonymous().get(link_to("a;.pdf")).status() == 200
    for address in ["a;.", "a;..", "a;.;b", "a;../b"] {
      expect try_upload(admin, address).status() == 400
      expect rename(admin, id, address).status() == 400
      expect follow(link_to(address)).status() == 404
    }
  })
}

test "of several uploads to one address at once, only one succeeds" {
  with_server(() => {
    admin = log_in("admin")
    statuses = simulate(only: [], () => tasks.map_index(3, _ => try_upload(admin, "a").status()))
    expect statuses.sorted() == [201, 409, 409]
  })
}

test "whatever fails, an acknowledged upload is kept, and none is kept in part" {
  with_server(() => {
    admin = log_in("admin")
    replies = simulate(() => tasks.map_index(2, i => try_upload(admin, "{i}.txt")))
    for i, reply in replies {
      download = anonymous().get("/files/{i}.txt")
      if reply.end is :status(201) or download.status() != 404 {
        expect download.body == "content of {i}.txt"
      }
    }
  })
}

test "every former address leads straight to the current one" {
  with_server(() => {
    admin = log_in("admin")
    id = upload(admin, "a.txt")
    for address in ["b.txt", "new/c d.txt"] { expect rename(admin, id, address).status() == 200 }
    for link in ["/files/a.txt", "/files/b.txt"] {
      expect redirection(anonymous().get(link)) == "301 /files/new/c%20d.txt"
    }

    expect admin.get("/attachments/{id}").json_at("former_addresses") == `["a.txt","b.txt"]`
    expect rename(admin, id, "a.txt").status() == 200
    expect anonymous().get("/files/a.txt").body == "content of a.txt"
    expect redirection(anonymous().get("/files/new/c%20d.txt")) == "301 /files/a.txt"
  })
}

test "a former address is never given to another file" {
  with_server(() => {
    admin = log_in("admin")
    (first, second) = (upload(admin, "a.txt"), upload(admin, "b.txt"))
    expect rename(admin, first, "c.txt").status() == 200
    expect try_upload(admin, "a.txt").text_at("error") == "address_taken"
    expect rename(admin, second, "a.txt").text_at("error") == "address_taken"
    expect rename(admin, "no-such-id", "d.txt").status() == 404
  })
}

test "when two files are renamed to one address at once, only one gets it" {
  with_server(() => {
    admin = log_in("admin")
    ids = [upload(admin, "a.txt"), upload(admin, "b.txt")]
    statuses = simulate(only: [], () => tasks.map(ids, id => rename(admin, id, "c.txt").status()))
    expect statuses.sorted() == [200, 409]
  })
}

test "writers list the attachments in pages" {
  with_server(() => {
    admin = log_in("admin")
    for address in ["a", "b", "c"] { _ = upload(admin, address) }
    first = admin.get("/attachments?limit=2")
    expect first.int_at("attachments.size") == 2
    rest = admin.get("/attachments?from={first.text_at("next").percent_encode()}")
    expect rest.int_at("attachments.size") == 1 and rest.text_at("attachments.0.address") == "c"
    expect member("customer").get("/attachments").status() == 403
  })
}

test "a page has 1 to 200 attachments, and an unknown id gets 404" {
  with_server(() => {
    writer = member("writer")
    _ = upload(writer, "setup.pdf")
    expect [0, 1, 200, 201].map(limit => writer.get("/attachments?limit={limit}").status())
      == [400, 200, 200, 400]
    expect writer.get("/attachments/none").status() == 404
  })
}
