// An editor's decision that one link means one file.
import server/store
import ./misses { max_link_bytes }

pub type PinnedLink = Text where 1 <= it.size <= max_link_bytes, "must be 1 to 1,024 bytes"

// It names the file and not an address, so it follows the file's renames.
pub data Pin { id: Text, attachment_id: Text }

// Keyed by the link.
pub type Pins = store.Table<Text, Pin, store.InMemory, PinIndexes>

pub data PinIndexes { id: store.Index<Text> }

pub PinIndexes is store.Indexes<Text, Pin> {
  fn add_keys(edit self, _link: Text, pin: Pin) { @id.add_unique(pin.id) }
}
