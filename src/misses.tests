import ./samples { miss }

const today = Moment.from_ms(1_800_000_000_000)

test "requests add up for each link and clearance" {
  var log = Misses()
  log.add([miss("a", 1), miss("a", 2, :staff)], today)
  log.add([miss("a", 4)], today + 1s)
  expect log.recent(today + 1s) == [miss("a", 2, :staff), miss("a", 5)]
}

test "a link is forgotten 30 days after it was last asked for" {
  var log = Misses()
  log.add([miss("a", 1)], today)
  later = today + 30 * 24h
  expect log.recent(later - 1ms) == [miss("a", 1)] and log.recent(later).is_empty()
  log.add([miss("a", 7)], later)
  expect log.recent(later) == [miss("a", 7)]
}

test "past the limit, the oldest of the rarest goes" {
  var log = Misses()
  log.add([miss("recurring", 2), miss("z", 1)], today, limit: 2)
  log.add([miss("y", 1)], today + 1s, limit: 2)
  expect log.recent(today + 1s) == [miss("recurring", 2), miss("y", 1)]
}

test "a new mistake is counted, even after a scanner has asked for 10,000 links twice" {
  var log = Misses()
  log.add(List.filled_by(10_000, i => miss("junk {i}", 2)), today)
  for minute in 1..=5 { log.add([miss("old/setup.pdf", 1)], today + 1m * minute) }
  expect log.recent(today + 5m).last() == miss("old/setup.pdf", 5)
}

type Batch = List<u8> where it.size <= 2
type Batches = List<Batch> where it.size <= 40
type BatchSizes = List<u8> where it.size <= 40

// With room for 30, the latest three links are spared.
test "whatever filled the list, a link that keeps failing has all of its requests counted" (
  earlier: [u8],
  between: Batches,
) {
  var log = Misses(), now = today
  counts = List.filled_by(30, i => 1 + Int(earlier.get(i) else 1))
  log.add(List.filled_by(30, i => miss("earlier {i}", counts[i])), now, limit: 30)
  for round, others in between {
    now += 2s
    log.add([miss("recurring", 1)], now - 1s, limit: 30)
    log.add(others.map(it => miss("other {it}", 1 + Int(it))), now, limit: 30)
    kept = log.recent(now)
    expect kept.size == 30 and kept.has(miss("recurring", round + 1))
  }
}

test "a flood of stray links leaves the commonest nine tenths of the list" (batches: BatchSizes) {
  var log = Misses()
  common = List.filled_by(27, i => miss("common {i}", 2))
  log.add(common, today, limit: 30)
  for round, size in batches {
    now = today + 1s * (round + 1)
    log.add(List.filled_by(size, i => miss("stray {round} {i}", 1)), now, limit: 30)
    kept = log.recent(now)
    expect kept.size <= 30 and common.all(it => kept.has(it))
  }
}
