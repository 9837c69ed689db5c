const today = Moment.from_ms(1_800_000_000_000)

fn miss(link: Str, requests: Int, clearance: Audience = :public) -> Miss {
  Miss { link, clearance, requests }
}

test "requests add up for each link and clearance" {
  var log = Misses()
  log.add([miss("a", 1), miss("a", 2, :staff)], today)
  log.add([miss("a", 4)], today + 1s)
  expect log.recent(today + 1s) == [miss("a", 2, :staff), miss("a", 5)]
}

test "a link is forgotten 30 days after it was last asked for" {
  var log = Misses()
  log.add([miss("a", 1)], today)
  later = today + 30 * 24h
  expect log.recent(later - 1ms) == [miss("a", 1)] and log.recent(later).is_empty()
  log.add([miss("a", 7)], later)
  expect log.recent(later) == [miss("a", 7)]
}

test "past the limit, the oldest of the rarest goes" {
  var log = Misses()
  log.add([miss("recurring", 2), miss("z", 1)], today, limit: 2)
  log.add([miss("y", 1)], today + 1s, limit: 2)
  expect log.recent(today + 1s) == [miss("recurring", 2), miss("y", 1)]
}

test "a new mistake is counted, even after a scanner has asked for 10,000 links twice" {
  var log = Misses()
  log.add(List.filled_by(10_000, i => miss("junk {i}", 2)), today)
  for minute in 1..=5 { log.add([miss("old/setup.pdf", 1)], today + 1m * minute) }
  expect log.recent(today + 5m).last() == miss("old/setup.pdf", 5)
}
