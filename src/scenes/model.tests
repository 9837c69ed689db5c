// Runs the whole server against a plain list of files, which is written from NOTES.md and
// README.md.
import server/scenarios { TestClient, anonymous, power_loss, start }
import ../access { Audience }
import ../scenes {
  dismiss, follow, link_to, log_in, member, pin, rename, set_audience, try_upload, upload,
  with_server, withdraw,
}

with scenarios

// These addresses resemble each other in no way that's guessed at.
table Spot | address: Str {
  plain    | "setup.txt"
  spaced   | "é/a b #1?.txt"
  percent  | "100% wool.txt"
}

type FileNumber = Int where 0 <= it < 2

type Action =
  | upload(Spot, Audience)
  | rename(FileNumber, Spot)
  | restrict(FileNumber, Audience)
  | replace(FileNumber)
  | withdraw(FileNumber)
  | restore(FileNumber)
  | pin(Spot, FileNumber)
  | unpin(FileNumber)
  | dismiss(Spot)
  | lose_power

type Actions = List<Action> where it.size <= 10

// The last of `spots` is its current address.
data ModelFile {
  id: Text,
  spots: List<Spot>,
  audience: Audience,
  content: Text,
  reason: Text? = none,
  history: List<(Spot, Audience)> = [],  // after each step
  pins: Map<Spot, Text> = Map(),         // their ids
}

fn take_action(admin: TestClient, edit files: List<ModelFile>, action: Action, step: Int) {
  match action {
    :upload(spot, audience) => {
      reply = try_upload(admin, spot.address, audience.name)
      is_taken = files.any(file => file.spots.has(spot))
      expect reply.status() == if is_taken { 409 } else { 201 }
      if not is_taken {
        files.push(ModelFile {
          id: reply.text_at("id"),
          spots: [spot],
          audience,
          content: "content of {spot.address}",
        })
      }
    }
    :rename(at, spot) if at < files.size => {
      is_taken = files.any(file => file.id != files[at].id and file.spots.has(spot))
      expect rename(admin, files[at].id, spot.address).status() == if is_taken { 409 } else { 200 }
      if not is_taken { files[at].spots.push(spot) }
    }
    :restrict(at, audience) if at < files.size => {
      set_audience(admin, files[at].id, audience.name)
      files[at].audience = audience
    }
    :replace(at) if at < files.size => {
      files[at].content = "content {step}"
      expect admin.put("/attachments/{files[at].id}/content", files[at].content, :text).status()
        == 200
    }
    :withdraw(at) if at < files.size => {
      files[at].reason = "reason {step}"
      withdraw(admin, files[at].id, "reason {step}")
    }
    :restore(at) if at < files.size => {
      files[at].reason = none
      expect admin.delete("/attachments/{files[at].id}/withdrawal").status() == 200
    }
    :pin(spot, at) if at < files.size => {
      reply = pin(admin, spot.address, files[at].spots[0].address, other_version: true)
      is_taken = files.any(file => file.spots.has(spot) or file.pins.has(spot))
      expect reply.status() == if is_taken { 409 } else { 201 }
      if not is_taken { files[at].pins[spot] = reply.text_at("id") }
    }
    :unpin(at) if at < files.size => {
      for _, id in files[at].pins { expect admin.delete("/pins/{id}").status() == 204 }
      files[at].pins = Map()
    }
    :dismiss(spot) => _ = dismiss(admin, spot.address)
    :lose_power => {
      power_loss()
      start([])
    }
    else => {}
  }

  for edit file in files {
    file.history.push((file.spots[file.spots.size - 1], file.audience))
  }
}

// Follows the link to its end, and returns the status, and the content or the reason.
fn outcome(client: TestClient, link: Str) -> Text {
  reply = follow(link, client)
  match reply.status() {
    200 => "200 {reply.body}"
    410 => "410 {reply.text_at("reason")}"
    status => "{status} {reply.json_at("choices")}"
  }
}

fn ModelFile.outcome(self) -> Text {
  if @reason is some(reason) { "410 {reason}" } else { "200 {@content}" }
}

// How a spot's address is sent: as it is, at the end of a sentence, in capitals, or with the next
// words.
type Form = exact | whole | respelled | run_on

fn modeled_outcome(files: [ModelFile], clearance: Audience, spot: Spot, form: Form) -> Text {
  readable = files.filter(it => Int(it.audience) <= Int(clearance))
  if readable.first_where(it => it.spots.has(spot)) is some(file) {
    was_readable =
      file.history.any(((then, audience)) => then == spot and Int(audience) <= Int(clearance))
    return if was_readable or form is not :respelled { file.outcome() } else { "404 []" }
  }

  is_hidden_address = form is :exact and files.any(it => it.spots.has(spot))
  if is_hidden_address or form is :respelled | :run_on { return "404 []" }
  readable.first_where(it => it.pins.has(spot))?.outcome() else "404 []"
}

test "exact and damaged links end where a plain list of files says, whatever staff do" (
  first: Audience,
  actions: Actions,
) {
  set_time_limit(120s)
  with_server(() => {
    admin = log_in("admin")
    clients = [anonymous(), member("customer"), admin]
    var files = List<ModelFile>()
    take_action(admin, edit files, :upload(:plain, first), 0)
    for step, action in actions {
      take_action(admin, edit files, action, step)
      for clearance in Audience.all {
        for spot in Spot.all {
          exact = link_to(spot.address)
          for at, link in [exact[..], "{exact}).", exact.upper_ascii(), "{exact}%20for%20details"] {
            expected = modeled_outcome(files, clearance, spot, Form.all[at])
            expect outcome(clients[Int(clearance)], link) == expected
          }
        }
      }
    }
  })
}
