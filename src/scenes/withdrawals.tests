// Withdrawing a file, and what its links then get.
import json
import server/scenarios { anonymous, day, wait }
import ../scenes { log_in, member, rename, told, try_upload, upload, with_server, withdraw }

with scenarios

test "a withdrawn file is reported at all of its addresses, until it's restored" {
  with_server(() => {
    admin = log_in("admin")
    id = upload(admin, "a.txt")
    _ = rename(admin, id, "b.txt")
    withdraw(admin, id, "wrong voltage")
    for client in [anonymous(), admin] {
      for link in ["/files/a.txt", "/files/b.txt"] {
        reply = client.get(link)
        expect reply.status() == 410 and reply.text_at("reason") == "wrong voltage"
      }
    }

    expect try_upload(admin, "b.txt").status() == 409
    expect admin.delete("/attachments/{id}/withdrawal").status() == 200
    expect anonymous().get("/files/b.txt").body == "content of a.txt"
  })
}

test "rewording a withdrawal keeps its date" {
  with_server(() => {
    admin = log_in("admin")
    id = upload(admin, "a.txt")
    withdraw(admin, id, "first")
    first = anonymous().get("/files/a.txt")
    wait(day)
    withdraw(admin, id, "second")
    second = anonymous().get("/files/a.txt")
    expect second.text_at("reason") == "second"
    expect second.text_at("withdrawn_at") == first.text_at("withdrawn_at")
  })
}

test "a withdrawal's reason has at most 1,000 bytes" {
  with_server(() => {
    writer = member("writer")
    id = upload(writer, "setup.pdf")
    longest = "é".repeat(500)
    too_long = json.object().put("reason", "{longest}a").finish()
    expect writer.put("/attachments/{id}/withdrawal", too_long).status() == 400
    expect anonymous().get("/files/setup.pdf").body == "content of setup.pdf"

    withdraw(writer, id, longest)
    expect told("setup.pdf") == "410 setup.pdf"
  })
}

test "a withdrawal is only reported to the file's audience" {
  with_server(() => {
    admin = log_in("admin")
    withdraw(admin, upload(admin, "a.txt", "customers"))
    expect member("customer").get("/files/a.txt").status() == 410
    expect anonymous().get("/files/a.txt").body == anonymous().get("/files/nothing").body
  })
}

test "new content keeps a file's address, and doesn't end its withdrawal" {
  with_server(() => {
    admin = log_in("admin")
    id = upload(admin, "a.txt")
    expect admin.put("/attachments/{id}/content", "second", :text).status() == 200
    expect anonymous().get("/files/a.txt").body == "second"
    withdraw(admin, id)
    expect admin.put("/attachments/{id}/content", "third", :text).status() == 200
    expect anonymous().get("/files/a.txt").status() == 410
    expect admin.put("/attachments/no-such-id/content", "a", :text).status() == 404
  })
}
