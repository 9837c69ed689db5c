// What editors have chosen not to be shown again. No download looks at these.
import server/store
import ./corrections { Correction, Rewrite }
import ./misses { max_link_bytes }

// Any link that can be listed. A request for /files/ is listed as the empty one.
pub type FailedLink = Text where it.size <= max_link_bytes, "must be at most 1,024 bytes"

pub type Dismissal = link(FailedLink) | correction(Correction)

pub type Dismissals = store.Table<Text, Dismissal, store.InMemory, DismissalIndexes>

pub data DismissalIndexes { link: store.Index<Text>, rewrite: store.Index<(Text, Text)> }

pub DismissalIndexes is store.Indexes<Text, Dismissal> {
  fn add_keys(edit self, _id: Text, dismissal: Dismissal) {
    match dismissal {
      :link(link) => @link.add(link)
      :correction(correction) => {
        Rewrite { from, to } = correction.rewrite()
        @rewrite.add((from, to))
      }
    }
  }
}

pub fn has_link(table: Dismissals, link: Str) -> Bool { table.count_by(it => it.link, link) > 0 }

pub fn has_rewrite(table: Dismissals, rewrite: Rewrite) -> Bool {
  table.count_by(it => it.rewrite, (rewrite.from, rewrite.to)) > 0
}

pub fn has(table: Dismissals, dismissal: Dismissal) -> Bool {
  match dismissal {
    :link(link) => has_link(table, link)
    :correction(correction) => has_rewrite(table, correction.rewrite())
  }
}
