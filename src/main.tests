// Tests of all the routes at once. Those on each subject are in src/scenes/.
import server/access_test { Customer }
import server/request_search
import server/scenarios
import ./scenes {
  correct, dismiss, dismiss_proposal, log_in, pin, rename, set_role, sign_up, upload, with_server,
  withdraw,
}

with scenarios

// A customer has no data of their own, so this is about who may use which route. The two tests
// below find the routes by themselves.
fn set_up_customer(name: Str) -> Customer {
  (admin, customer, writer) = (log_in("admin"), sign_up(name), sign_up("{name}writer"))
  _ = set_role(admin, name, "customer")
  _ = set_role(admin, "{name}writer", "writer")
  id = upload(writer, "guides/{name}.pdf", "staff")
  _ = rename(writer, id, "guides/{name}-2.pdf")
  _ = writer.put("/attachments/{id}/content", name, :text)
  withdraw(writer, upload(writer, "{name}-old.pdf", "staff"))
  _ = correct(admin, "{name}/", "guides/")
  _ = pin(admin, "box/{name}", "guides/{name}.pdf", other_version: true)
  _ = dismiss(admin, "{name}.php")
  _ = dismiss_proposal(admin, "{name}/", "")
  Customer {
    people: [customer],
    staff: [admin, writer],
    staff_only: [
      "/attachments/*", "/corrections/*", "/dismissals/*", "/members/*", "/misses", "/pins/*",
      "/proposals",
    ],
    refused: [(writer, "/* except /attachments/* /files/* /join /login /logout /healthz")],
  }
}

test "each route refuses those whom it isn't for" {
  set_time_limit(5m)
  access_test.run(with_server, set_up_customer)
}

test "no sequence of requests breaks a rule, panics or gets a 500" (seed: request_search.Seed) {
  request_search.run(with_server, seed, set_up_customer)
}
