// Counts failed requests in memory, and saves them in batches. So a download never waits for the
// disk, and a flood of bad links costs one write a second. A crash loses the latest counts.
import tasks
import server/rules
import ./access { Audience }
import ./misses { Miss, max_link_bytes, max_misses }
import ./state { database }

const save_interval = 1s

pub type Unsaved { requests: Map<(Text, Audience), Int> = Map() }

pub fn Unsaved.new() -> Unsaved { Unsaved {} }

pub fn Unsaved.add(edit self, miss: Miss) {
  key = (miss.link, miss.clearance)
  if miss.link.size <= max_link_bytes and (@requests.size < max_misses or @requests.has(key)) {
    @requests.get_or_insert(key, 0) += miss.requests
  }
}

pub fn Unsaved.take_all(edit self) -> List<Miss> {
  replace(edit @requests, Map())
    .map(((link, clearance), requests) => Miss { link, clearance, requests })
}

pub locked port Tally = Unsaved { add, take_all }

// Runs until the server stops, and saves once more then.
pub fn keep_saving() {
  loop {
    is_stopping = tasks.sleep(save_interval) is not :woke
    tasks.uncanceled(5s, save)
    if is_stopping { return }
  }
}

fn save() {
  batch = Tally.take_all()
  if batch.is_empty() { return }
  database.change(rules.no_caller(), (state, tx) => state.misses.add(batch, tx.now)) catch failure {
    // If it may have been saved, trying again could count it twice.
    if failure.had_no_effect() {
      for miss in batch { Tally.add(miss) }
    }

    fail failure
  }
}
