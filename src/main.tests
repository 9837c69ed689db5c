import server/scenarios { anonymous }
import ./scenes { admin_settings, log_in, member, set_role, sign_up, try_upload }

with scenarios

fn with_server(scene: fn()) { scenarios.run(main, settings: admin_settings, scene) }

test "an upload is described in its reply" {
  with_server(() => {
    reply = try_upload(log_in("admin"), "guides/setup.txt")
    expect reply.status() == 201
    expect reply.text_at("address") == "guides/setup.txt"
    expect reply.text_at("media_type") == "text/plain"
    expect reply.int_at("size") == "content of guides/setup.txt".size
  })
}

test "an upload needs a writer, a valid address and an audience" {
  with_server(() => {
    admin = log_in("admin")
    expect try_upload(anonymous(), "a.txt").status() == 401
    expect try_upload(sign_up("ann"), "a.txt").status() == 403
    expect try_upload(admin, "../a.txt").status() == 400
    expect try_upload(admin, "a.txt", audience: "friends").status() == 400
    expect admin.post("/attachments?address=a.txt", "a", :text).status() == 400
  })
}

test "a role applies from the moment that an admin gives it or takes it away" {
  with_server(() => {
    (admin, ann) = (log_in("admin"), sign_up("ann"))
    for (role, status) in [("customer", 403), ("writer", 201), ("editor", 201), ("newcomer", 403)] {
      expect set_role(admin, "ann", role).status() == 204
      expect try_upload(ann, "{role}.txt").status() == status
    }
  })
}

test "only an admin gives roles, and can't lower an admin's" {
  with_server(() => {
    (admin, editor) = (log_in("admin"), member("editor"))
    expect set_role(editor, "editor", "admin").status() == 403
    expect set_role(admin, "admin", "newcomer").status() == 403
    expect set_role(admin, "nobody", "writer").status() == 404
    expect set_role(admin, "editor", "owner").status() == 400
  })
}
