import ./samples { add_correction, add_pin, dismiss_link, miss, state_of }

test "a link is only listed while it would get 404, for its own audience" {
  var state = state_of("file former>renamed !withdrawn new/moved staff:hidden")
  add_correction(edit state, "old/", "new/")
  add_pin(edit state, "box", "staff:hidden")
  links = ["file", "FILE", "former", "withdrawn", "old/moved", "hidden", "box"]
  expect unsettled(state, links.map(link => miss(link))).map(it => it.link) == ["hidden", "box"]
  expect unsettled(state, links.map(link => miss(link, clearance: :staff))).is_empty()
}

test "links that are settled take none of the 200 places" {
  var state = state_of("file")
  for i in 300..450 { add_pin(edit state, "{i}", "file") }
  for i in 450..600 { dismiss_link(edit state, "{i}") }
  expect unsettled(state, List.filled_by(600, i => miss("{i}", i + 1))).map(it => it.requests)
    == List.filled_by(200, i => 300 - i)
}

test "a dismissal hides exactly its link, for every audience" {
  var state = State()
  dismiss_link(edit state, "a.php")
  misses = Audience.all.map(it => miss("a.php", clearance: it)) + [miss("A.php"), miss("a.php.")]
  expect unsettled(state, misses).map(it => it.link) == ["A.php", "a.php."]
}
