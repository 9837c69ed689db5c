// An editor's decision that one link means one file.
import server/store
import ./address { plain_link }
import ./misses { max_link_bytes }

pub type PinnedLink = Text
  where it.size <= max_link_bytes and plain_link(it) != "",
    "must be 1 to 1,024 bytes, and not just slashes"

// It names the file and not an address, so it follows the file's renames.
pub data Pin { id: Text, attachment_id: Text }

// Keyed by the link as the editor spelled it. It's a pin on that link without its extra slashes.
pub type Pins = store.Table<Text, Pin, store.InMemory, PinIndexes>

pub data PinIndexes { id: store.Index<Text>, plain_link: store.Index<Text> }

pub PinIndexes is store.Indexes<Text, Pin> {
  fn add_keys(edit self, link: Text, pin: Pin) {
    @id.add_unique(pin.id)
    @plain_link.add(plain_link(link))
  }
}

// The two only differ in leading or doubled slashes.
pub spec fn is_same_link(spelling: Str, link: Str) -> Bool {
  plain_link(spelling) == plain_link(link)
}

// Returns each spelling of this link that has a pin. Only an earlier release let there be several.
pub fn spellings(table: Pins, link: Str) -> List<Text> {
  claim every spelling: Text {
    result.has(spelling) == (table.row(spelling) is not none and is_same_link(spelling, link))
  }

  table.all_with_key(it => it.plain_link, plain_link(link)).keys()
}

// Of a link's pins, the one with no extra slashes comes first, and then the oldest. Ids sort by
// age.
pub spec fn comes_first(table: Pins, spelling: Str, other: Str) -> Bool {
  id = table.row(spelling)?.id else return false
  other_id = table.row(other)?.id else return false
  (is_plain, is_other_plain) = (spelling == plain_link(spelling), other == plain_link(other))
  if is_plain != is_other_plain { return is_plain }
  id < other_id or (id == other_id and spelling <= other)
}

// Returns the first of these spellings, each of which has a pin.
pub fn first(table: Pins, spellings: [Text]) -> Text? {
  claim (result is none) == spellings.is_empty()
  claim if result is some(chosen) {
    spellings.has(chosen) and every other in spellings { comes_first(table, chosen, other) }
  }

  spellings.min_by(it => {
    pin = table.get(it) else panic("it has a pin")
    (it != plain_link(it), copy pin.id, copy it)
  })
}
