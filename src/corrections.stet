// A prefix correction, which says that links beginning with one folder meant another.
import server/store
import ./address { Address }
import ./names { Name }

pub type Folder = Text
  where it == "" or (it.strip_suffix("/") is some(path) and Address.of(path) is not none),
    "must be empty, or folders that end with a slash, as in guides/printers/"

pub data Correction { from: Folder, to: Folder }

// A correction as it's applied, to keys. So it covers every spelling of its folders.
pub data Rewrite { from: Text, to: Text }

pub fn Correction.rewrite(self) -> Rewrite { Rewrite { from: Name(@from).key, to: Name(@to).key } }

pub fn Rewrite.apply(self, key: Str) -> Text? { "{@to}{try key.strip_prefix(@from)}" }

pub fn Correction.keeps_numbers(self) -> Bool { Name(@from).numbers == Name(@to).numbers }

pub type Corrections = store.Table<Text, Correction, store.InMemory, CorrectionIndexes>

// A folder can have several corrections, since its files may have gone to several places.
pub data CorrectionIndexes { rewrite: store.Index<(Text, Text)> }

pub CorrectionIndexes is store.Indexes<Text, Correction> {
  fn add_keys(edit self, _id: Text, correction: Correction) {
    Rewrite { from, to } = correction.rewrite()
    @rewrite.add((from, to))
  }
}

pub fn has_rewrite(table: Corrections, rewrite: Rewrite) -> Bool {
  table.count_by(it => it.rewrite, (rewrite.from, rewrite.to)) > 0
}

// Returns the rewrites whose folder begins this key.
pub fn rewrites_for(table: Corrections, key: Str) -> List<Rewrite> {
  var rewrites = List<Rewrite>()
  for end in 0..=key.size {
    if end > 0 and key[end - 1] != '/' { continue }
    for row in table.all_by(it => it.rewrite).under(key[..end]) {
      (from, to) = row.walk_key()
      rewrites.push(Rewrite { from, to })
    }
  }

  rewrites
}
