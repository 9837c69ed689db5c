// The table of addresses, and the indexes by which close ones are found.
import server/store
import ./access { Audience }
import ./likeness { max_typos }
import ./names { Name }

// What an address leads to. An attachment has one for each address that it has ever had.
pub data Listing {
  attachment_id: Text,
  shelf: Shelf,
  // The widest audience that the attachment had while this was its current address.
  widest_audience: Audience,
}

pub Listing is store.Row {
  version = 2

  // No history was kept, so an address counts as having had its file's audience at the upgrade.
  fn upgrade(take old: ListingV1) -> Listing {
    ListingV1 { attachment_id, shelf } = take old
    Listing { attachment_id, shelf, widest_audience: shelf.audience }
  }
}

data ListingV1 { attachment_id: Text, shelf: Shelf }
pub ListingV1 is store.Row

// Whom an address is searched for, and whether its attachment is withdrawn. The indexes are divided
// by these. A search only walks the shelves that its caller may read, so hidden files and names
// can't crowd out others or slow it down, and live files can't crowd out withdrawn ones.
pub data Shelf { audience: Audience, is_withdrawn: Bool }

pub fn Shelf.number(self) -> Int {
  2 * Int(@audience) + if @is_withdrawn { 1 } else { 0 }
}

// Returns a name's key as the index has it. That's one text and not a pair, since a proof can't
// follow a search by the start of a pair's last part.
pub fn Shelf.index_key(self, key: Str) -> Text {
  claim result.bytes == [u8('0' + @number())] + key.bytes

  "{Char(u8('0' + @number()))}{key}"
}

pub type Listings = store.Table<Text, Listing, store.InMemory, ListingIndexes>

// All but the first begin with the shelf's number.
pub data ListingIndexes {
  attachment: store.Index<Text>,
  key: store.Index<Text>,
  shape: store.Index<(Int, Text)>,
  typo_group: store.Index<(Int, Text, Text)>,  // ends with the name's key
  ending: store.Index<(Int, Text)>,
}

pub ListingIndexes is store.Indexes<Text, Listing> {
  fn add_keys(edit self, address: Text, listing: Listing) {
    (name, shelf) = (Name(address), listing.shelf.number())
    @attachment.add(listing.attachment_id)
    @key.add(listing.shelf.index_key(name.key))
    @shape.add((shelf, name.shape))
    add_typo_groups(edit @typo_group, shelf, name)
    @ending.add((shelf, ending(name, name.key.count("/") + 1)))
  }
}

// This is kept out of `add_keys`, where a loop would stop proofs from following any of the indexes.
fn add_typo_groups(edit index: store.Index<(Int, Text, Text)>, shelf: Int, name: Name) {
  for group in typo_groups(name) { index.add((shelf, group, name.key)) }
}

// Deal a key's characters into this many piles, by their codes. One typo changes two piles at most,
// so one pile is always left as it was.
const pile_count = 2 * max_typos + 1

// Two names that are a few typos apart have the same numbers, the same folder or file name, and one
// pile in common. So they share one of these groups. No key or number has a space in it.
pub fn typo_groups(name: Name) -> List<Text> {
  var piles = List.filled_by(pile_count, pile => "{name.numbers.join(",")} {pile}:")
  for c in name.key.chars { piles[Int(c) % pile_count].push_char(c) }
  piles.flat_map(pile => ["{pile} in {name.folder_key()}", "{pile} named {name.file_key()}"])
}

// Returns the name's numbers and its last few parts, backward, as in "2 setup2pdf/guides/". Names
// that end alike then begin alike.
pub fn ending(name: Name, part_count: Int) -> Text {
  parts = name.key.split('/').list().reversed()
  "{name.numbers.join(",")} {parts.first_items(part_count).join("/")}/"
}

test "an old address keeps its shelf, and has had just that audience" (shelf: Shelf) {
  expect Listing.upgrade(ListingV1 { attachment_id: "a", shelf })
    == Listing { attachment_id: "a", shelf, widest_audience: shelf.audience }
}
