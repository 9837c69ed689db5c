// These break each of `State.rules` on purpose. The routes never do, so nothing else would notice
// if a rule were weakened.
import ./access { Role }
import ./samples { add_correction, add_pin, dismiss_link, put_file, state_of }

// Returns whether the rules let this role make the edit. It usually starts with one file, whose id
// is "a>b".
fn is_allowed(role: Role, files: Str = "a>b", make_edit: fn(edit State) fails error.Error) -> Bool {
  before = state_of(files)
  var after = copy before, tx = saved_state.fake_tx("ann", Moment.epoch(), role.level)
  make_edit(edit after)
  saved_state.run_rules(before, after, edit tx)
  tx.broken_rule is none
}

test "only a writer changes a file, and only an editor a correction" (role: Role) {
  expect is_allowed(role, state => put_file(edit state, "c", "c"))
    == (role is :writer | :editor | :admin)
  expect is_allowed(role, state => add_correction(edit state, "a/", "b/"))
    == (role is :editor | :admin)
}

test "an address is never removed, or given to another file" {
  expect not is_allowed(:admin, state => state.addresses.remove("a"))
  expect not is_allowed(:admin, state => {
    put_file(edit state, "c", "c")
    _ = state.addresses.update("a", listing => { listing.attachment_id = "c" })
  })
}

test "a file is never removed, or given an address that doesn't lead to it" {
  expect not is_allowed(:admin, state => state.attachments.remove("a>b"))
  expect not is_allowed(:admin, state => {
    _ = state.attachments.update("a>b", file => { file.address = "c" })
  })
}

test "only a writer gives a file another address" (role: Role) {
  expect (role is :writer | :editor | :admin) == is_allowed(role, state => {
    state.addresses.put("c", state.addresses.get("a") else panic("it was saved"))
  })
}

test "a listing's copy of the audience and the withdrawal never differs from its file's" {
  recall = Withdrawal { reason: "recalled", at: Moment.epoch() }
  expect is_allowed(:admin, state => put_file(edit state, "a>b", "b", :staff, is_withdrawn: true))
  expect not is_allowed(:admin, state => {
    _ = state.attachments.update("a>b", file => { file.withdrawal = recall })
  })

  expect not is_allowed(:admin, state => {
    _ = state.addresses.update(each("a", "b"), listing => { listing.shelf.audience = :staff })
  })

  // Only the former address is left behind.
  expect not is_allowed(:admin, state => {
    _ = state.attachments.update("a>b", file => { file.audience = :staff })
    _ = state.addresses.update("b", listing => { listing.shelf.audience = :staff })
  })
}

test "a former address never gains an audience, and no address loses one" {
  expect not is_allowed(:admin, state => {
    _ = state.addresses.update(each("a", "b"), listing => {
      (listing.widest_audience, listing.shelf.audience) = (:staff, :staff)
    })
  })

  expect not is_allowed(:admin, files: "staff:a>public:b", state => {
    _ = state.addresses.update("a", listing => {
      (listing.widest_audience, listing.shelf.audience) = (:public, :public)
    })
  })
}

test "no address is added for a file that doesn't exist" {
  shelf = Shelf { audience: :public, is_withdrawn: false }
  expect not is_allowed(:admin, state => {
    state.addresses.put("c", Listing { attachment_id: "c", shelf, widest_audience: :public })
  })
}

test "a file has at most 1,000 addresses" {
  for (count, is_expected) in [(1_000, true), (1_001, false)] {
    expect is_expected == is_allowed(:admin, state => {
      listing = state.addresses.get("a") else panic("it was saved")
      for i in 2..count { state.addresses.put("{i}", listing) }
    })
  }
}

test "there are at most 1,000 corrections" {
  expect is_allowed(:admin, state => for i in 0..1_000 { add_correction(edit state, "{i}/", "") })
  expect not is_allowed(
    :admin,
    state => for i in 0..1_001 { add_correction(edit state, "{i}/", "") },
  )
}

test "only an editor pins a link, and only to a file that exists" (role: Role) {
  expect is_allowed(role, state => add_pin(edit state, "x", "a>b")) == (role is :editor | :admin)
  expect not is_allowed(role, state => add_pin(edit state, "x", "c"))
}

test "there are at most 10,000 pins" {
  count = each(10_000, 10_001)
  expect is_allowed(:admin, state => for i in 0..count { add_pin(edit state, "{i}", "a>b") })
    == (count == 10_000)
}

test "only an editor dismisses a link" (role: Role) {
  expect is_allowed(role, state => dismiss_link(edit state, "x")) == (role is :editor | :admin)
}

test "there are at most 10,000 dismissals" {
  count = each(10_000, 10_001)
  expect is_allowed(:admin, state => for i in 0..count { dismiss_link(edit state, "{i}") })
    == (count == 10_000)
}
