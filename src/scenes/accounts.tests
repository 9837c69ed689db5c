// Members and their roles.
import server/scenarios
import ../scenes { log_in, member, set_role, sign_up, told, try_upload, upload, with_server }

with scenarios

test "a role applies from the moment that an admin gives it or takes it away" {
  with_server(() => {
    (admin, ann) = (log_in("admin"), sign_up("ann"))
    for (role, status) in [("customer", 403), ("writer", 201), ("editor", 201), ("newcomer", 403)] {
      expect set_role(admin, "ann", role).status() == 204
      expect try_upload(ann, "{role}.txt").status() == status
    }
  })
}

test "only an admin gives roles, and can't lower an admin's" {
  with_server(() => {
    (admin, editor) = (log_in("admin"), member("editor"))
    expect set_role(editor, "editor", "admin").status() == 403
    expect set_role(admin, "admin", "newcomer").status() == 403
    expect set_role(admin, "nobody", "writer").status() == 404
    expect set_role(admin, "editor", "owner").status() == 400
  })
}

test "a cookie opens nothing once its member has logged out" {
  with_server(() => {
    _ = upload(log_in("admin"), "keys.pdf", "customers")
    customer = member("customer")
    links = ["keys.pdf", "Keys.pdf"]
    expect links.map(link => told(link, customer)) == ["200", "302 keys.pdf"]
    expect customer.post("/logout", "").status() == 204
    for link in links { expect told(link, customer) == "404 []" }
  })
}
