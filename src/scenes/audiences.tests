// Who may read a file, and what others can learn of it or of its former names.
import server/scenarios { anonymous, power_loss, start }
import server/two_worlds
import ../scenes {
  correct, log_in, member, redirection, rename, set_audience, sign_up, told, try_upload, upload,
  with_server, withdraw,
}

with scenarios

test "a file is only sent to its audience" {
  with_server(() => {
    writer = member("writer")
    audiences = ["public", "customers", "staff"]
    for audience in audiences { _ = upload(writer, audience, audience) }

    for (client, statuses) in [
      (anonymous(), [200, 404, 404]),
      (sign_up("ann"), [200, 404, 404]),
      (member("customer"), [200, 200, 404]),
      (writer, [200, 200, 200]),
    ] {
      expect audiences.map(audience => client.get("/files/{audience}").status()) == statuses
    }
  })
}

test "a file is no longer suggested once it's restricted, under any of its addresses" {
  with_server(() => {
    (admin, customer) = (log_in("admin"), member("customer"))
    id = upload(admin, "old.pdf")
    _ = rename(admin, id, "new.pdf")
    _ = admin.patch("/attachments/{id}", `{"audience":"customers"}`)
    for link in ["/files/OLD.pdf", "/files/NEW.pdf"] {
      expect anonymous().get(link).body == anonymous().get("/files/nothing").body
      expect redirection(customer.get(link)) == "302 /files/new.pdf"
    }
  })
}

test "a former address doesn't give away the new name of a file that has been restricted" {
  with_server(() => {
    admin = log_in("admin")
    id = upload(admin, "a.txt")
    _ = admin.patch("/attachments/{id}", `{"address":"secret.txt","audience":"staff"}`)
    expect anonymous().get("/files/a.txt").body == anonymous().get("/files/nothing").body
    expect redirection(admin.get("/files/a.txt")) == "301 /files/secret.txt"
  })
}

test "a name that was only for staff stays private, unless the whole of it is sent" {
  with_server(() => {
    writer = member("writer")
    id = upload(writer, "drafts/layoffs-plan-2027.pdf", "staff")
    _ = rename(writer, id, "news/press.pdf")
    set_audience(writer, id, "public")
    for _ in 0..2 {
      expect told("d") == "404 []"
      expect told("drafts/layoffs-plan-2027.pd") == "404 []"
      expect told("drafts/layoffs-plan-2027.pdf") == "301 news/press.pdf"
      expect told("drafts/layoffs-plan-2027.pdf.") == "302 drafts/layoffs-plan-2027.pdf"
      expect told("d", writer) == "404 [drafts/layoffs-plan-2027.pdf]"
      power_loss()
      start([])
    }
  })
}

test "a request that changes both address and audience opens only the new address" {
  with_server(() => {
    (writer, customer) = (member("writer"), member("customer"))
    id = upload(writer, "plans/merger.pdf", "customers")
    _ = writer.patch("/attachments/{id}", `{"address":"news/update.pdf","audience":"public"}`)
    expect told("plans/merger.pd") == "404 []"
    expect told("plans/merger.pd", customer) == "302 news/update.pdf"

    withdraw(writer, id)
    expect told("plans/merger.pd") == "404 []"
    expect told("plans/merger.pd", customer) == "410 news/update.pdf"
    for client in [anonymous(), customer] {
      expect told("plans/merger.pdf", client) == "410 plans/merger.pdf"
    }
  })
}

test "a name that was public once is searched whenever its file is public" {
  with_server(() => {
    writer = member("writer")
    id = upload(writer, "guides/start.pdf")
    set_audience(writer, id, "staff")
    _ = rename(writer, id, "guides/begin.pdf")
    expect told("guides/start.pd") == "404 []"
    set_audience(writer, id, "public")
    expect told("guides/start.pd") == "302 guides/begin.pdf"
  })
}

test "outsiders can't tell that there's a file for staff" {
  two_worlds.run(with_server, worlds => {
    (writer, customer) = (member("writer"), member("customer"))
    _ = upload(writer, "guides/roadmap.png")
    _ = worlds.secretly(owner: writer, outsiders: [customer, anonymous()], () => {
      try_upload(writer, "guides/roadmap.pdf", "staff")
    })

    worlds.also_get([
      "/files/guides/roadmap.p", "/files/Guides/roadmap.pdf", "/files/roadmap.pdf",
      "/files/guides/",
    ])
  })
}

test "outsiders can't tell that a file for staff was renamed and withdrawn, by any damaged link" {
  two_worlds.run(with_server, worlds => {
    (editor, customer) = (member("editor"), member("customer"))
    _ = upload(editor, "guides/road map.png")
    _ = upload(editor, "guides/road maps.pdf", "customers")
    _ = correct(editor, "manuals/", "guides/")
    _ = worlds.secretly(owner: editor, outsiders: [customer, anonymous()], () => {
      id = upload(editor, "guides/road map.pdf", "staff")
      withdraw(editor, id, "merger")
      rename(editor, id, "guides/road map.pps")
    })

    worlds.also_get([
      "/files/guides/road%2520map.pdf", "/files/guides/road%20map.p", "/files/guides/road%2",
      "/files/guides%2Froad%20map.pdf", "/files/manuals/road%20map.pdf",
      "/files/guides/road%20map.pps).", "/files/guides/raod%20map.pdf",
      "/FILES/Guides/Road_Map.pdf",
    ])
  })
}
