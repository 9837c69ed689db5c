// The saved counts of requests that nothing rescued.
import server/store
import ./access { Audience }

// Anyone can cause a miss, so their number and their size are limited.
pub const max_misses = 10_000
pub const max_link_bytes = 1_024

const kept_for = 30 * 24h

// Callers of different clearances are counted apart, since what would rescue them differs.
pub data Miss { link: Text, clearance: Audience, requests: Int }

data Count { requests: Int, last_seen: Moment }
data CountIndexes { age: store.Index<Moment>, worth: store.Index<(Int, Moment)> }

CountIndexes is store.Indexes<(Text, Text), Count> {
  fn add_keys(edit self, _key: (Text, Text), count: Count) {
    @age.add(count.last_seen)
    @worth.add((count.requests, count.last_seen))
  }
}

// Keyed by the link and the clearance's name.
pub type Misses {
  counts: store.Table<(Text, Text), Count, store.InMemory, CountIndexes> = store.Table(),
}

pub Misses is store.Tables

pub fn Misses.new() -> Misses { Misses {} }

// Past the limit, the rarest are forgotten first, so a scanner's links can't push out recurring
// ones. The latest tenth is spared, or a new link would be gone before it could recur.
pub fn Misses.add(edit self, batch: [Miss], now: Moment, limit: Size = max_misses) {
  for key in @counts.all_by(it => it.age).through(now - kept_for).keys() { @counts.remove(key) }

  for miss in batch {
    key: (Text, Text) = (miss.link, miss.clearance.name)
    earlier = @counts.get(key)?.requests else 0
    @counts.put(key, Count { requests: earlier + miss.requests, last_seen: now })
  }

  excess = @counts.size() - limit
  if excess <= 0 { return }
  latest = Set.of(@counts.all_by(it => it.age).reversed().limit(limit / 10).keys())
  rarest = @counts.all_by(it => it.worth).limit(excess + latest.size).keys()
  for key in rarest.filter(it => not latest.has(it)).first_items(excess) { @counts.remove(key) }
}

pub fn Misses.recent(self, now: Moment) -> List<Miss> {
  @counts.all_by(it => it.age).after(now - kept_for).to_list().map((((link, name), count)) => {
    clearance = Audience.from_name(name) else panic("it was saved from an Audience")
    Miss { link, clearance, requests: count.requests }
  })
}
