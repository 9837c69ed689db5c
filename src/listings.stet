// The table of addresses, and the indexes by which close ones are found.
import server/store
import ./access { Audience }
import ./names { Name }

// What an address leads to. An attachment has one for each address that it has ever had.
pub data Listing { attachment_id: Text, shelf: Shelf }

// A copy of two facts about the attachment, by which the indexes are divided. A search only walks
// the shelves that its caller may read, so hidden files can't crowd out others or slow it down, and
// live files can't crowd out withdrawn ones.
pub data Shelf { audience: Audience, is_withdrawn: Bool }

pub fn Shelf.number(self) -> Int {
  2 * Int(@audience) + if @is_withdrawn { 1 } else { 0 }
}

pub type Listings = store.Table<Text, Listing, store.InMemory, ListingIndexes>

// All but the first begin with the shelf's number.
pub data ListingIndexes {
  attachment: store.Index<Text>,
  key: store.Index<(Int, Text)>,
  shape: store.Index<(Int, Text)>,
  typo_group: store.Index<(Int, Text, Int, Text)>,  // then the key's length, and the key
  ending: store.Index<(Int, Text)>,
}

pub ListingIndexes is store.Indexes<Text, Listing> {
  fn add_keys(edit self, address: Text, listing: Listing) {
    (name, shelf) = (Name(address), listing.shelf.number())
    (same_folder, same_file) = typo_groups(name)
    @attachment.add(listing.attachment_id)
    @key.add((shelf, name.key))
    @shape.add((shelf, name.shape))
    @typo_group.add((shelf, same_folder, name.key.char_count(), name.key))
    @typo_group.add((shelf, same_file, name.key.char_count(), name.key))
    @ending.add((shelf, ending(name, name.key.count("/") + 1)))
  }
}

// Two names that are a few typos apart have the same numbers, and the same folder or file name. So
// they share one of these. Spaces divide the parts, since no key or number has one.
pub fn typo_groups(name: Name) -> (Text, Text) {
  numbers = name.numbers.join(",")
  ("{numbers} in {name.folder_key()}", "{numbers} named {name.file_key()}")
}

// Returns the name's numbers and its last few parts, backward, as in "2 setup2pdf/guides/". Names
// that end alike then begin alike.
pub fn ending(name: Name, part_count: Int) -> Text {
  parts = name.key.split('/').list().reversed()
  "{name.numbers.join(",")} {parts.first_items(part_count).join("/")}/"
}
