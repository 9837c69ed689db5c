// Walks the indexes for the addresses that are close to a link, on the shelves that it's given.
import server/store
import ./likeness { is_spelled_like }
import ./listings { Listings, Shelf }
import ./names { Name }

// Each walk of an index stops at this many files. Two already make a case doubtful, so the rest
// could only be further choices.
const max_files_per_walk = 20

pub fn with_key(table: Listings, shelves: [Shelf], key: Str) -> List<Text> {
  shelves.flat_map(shelf => {
    first_files(table.all_with_key(it => it.key, shelf.index_key(key)), _ => true)
  })
}

// The address has a name that an index can hold. That's so of any that was saved, but a proof has
// to be told.
pub spec fn is_indexable(address: Str) -> Bool {
  (Name(address) returns _) and Name(address).key.size < 1 << 48
}

pub spec fn is_on(table: Listings, shelf: Shelf, address: Str) -> Bool {
  table.row(address)?.shelf == some(shelf) and is_indexable(address)
}

pub spec fn is_alike(table: Listings, shelf: Shelf, link: Name, address: Str) -> Bool {
  is_on(table, shelf, address) and is_spelled_like(link, Name(address))
}

pub spec fn has_alike(table: Listings, shelf: Shelf, link: Name) -> Bool {
  any address: Text { is_alike(table, shelf, link, address) }
}

pub fn close_addresses(table: Listings, shelves: [Shelf], link: Name) -> List<Text> {
  claim result.has(link.text)

  // However crowded a shelf is, one of its addresses that are spelled like the link is found.
  claim every shelf in shelves {
    if has_alike(table, shelf, link) {
      any address in result { is_alike(table, shelf, link, address) }
    }
  }

  var found = Set.of([link.text])
  if link.key == "" { return found.keys() }
  groups = listings.typo_groups(link)
  for done, shelf in shelves {
    invariant found.has(link.text)
    invariant every earlier in shelves[..done] {
      if has_alike(table, earlier, link) {
        any address in found { is_alike(table, earlier, link, address) }
      }
    }

    found.extend(spelled_like(table, shelf, link))
    found.extend(past_longer_numbers(table, shelf, link.key))
    found.extend(groups.flat_map(group => mistyped(table, shelf, group, link)))
  }

  found.extend(ending_alike(table, shelves, link))
  found.keys()
}

pub fn finds_alike(table: Listings, shelf: Shelf, link: Name) -> Bool {
  claim result == has_alike(table, shelf, link)

  link.key != "" and not spelled_like(table, shelf, link).is_empty()
}

fn spelled_like(table: Listings, shelf: Shelf, link: Name) -> List<Text> {
  claim if has_alike(table, shelf, link) {
    any address in result { is_alike(table, shelf, link, address) }
  }

  starting_with(table, shelf, link.key) + shaped_like(table, shelf, link.shape)
}

pub fn starting_with(table: Listings, shelf: Shelf, key: Str) -> List<Text> {
  claim every address in result {
    is_on(table, shelf, address) and Name(address).key.starts_with(key)
  }

  claim every address: Text {
    if is_on(table, shelf, address) and Name(address).key.starts_with(key) { not result.is_empty() }
  }

  start = shelf.index_key(key)
  found = indexed_under(table, start)
  prove every address in found {
    is_on(table, shelf, address) and Name(address).key.starts_with(key)
  } by {
    index_is_true(table, address)
  }

  found
}

fn indexed_under(table: Listings, start: Str) -> List<Text> {
  claim every address in result {
    any key: Text {
      table.rows_with(it => it.key, key).get(address) is not none and key.starts_with(start)
    }
  }

  claim every address: Text {
    if table.row(address) is some(listing)
        and Name(address) returns name
        and listing.shelf.index_key(name.key) returns key
        and key.starts_with(start) {
      not result.is_empty()
    }
  }

  first_files(table.all_by(it => it.key).with_prefix(start), _ => true)
}

// An entry in the index says truly which shelf an address is on, and what its key is.
proof fn index_is_true(table: Listings, address: Str) {
  claim every key: Text {
    if table.rows_with(it => it.key, key).get(address) is some(listing) {
      is_on(table, listing.shelf, address)
        and key.bytes == [u8('0' + listing.shelf.number())] + Name(address).key.bytes
    }
  }
}

fn shaped_like(table: Listings, shelf: Shelf, shape: Str) -> List<Text> {
  claim every address in result {
    is_on(table, shelf, address) and Name(address).shape == shape
  }

  claim every address: Text {
    if is_on(table, shelf, address) and Name(address).shape == shape { not result.is_empty() }
  }

  first_files(table.all_with_key(it => it.shape, (shelf.number(), shape)), _ => true)
}

// The keys that begin with "report1" are sorted so that "report1.5" and "report100" come before
// "report1/" and "report1pdf". Those are other versions, and mustn't use up the walk.
fn past_longer_numbers(table: Listings, shelf: Shelf, key: Str) -> List<Text> {
  if key.bytes.last() is not some('0'..='9') { return [] }
  start = shelf.index_key(key)
  past_digits = table.all_by(it => it.key).with_prefix(start).from("{start}:")
  starting_with(table, shelf, "{key}/") + first_files(past_digits, _ => true)
}

fn mistyped(table: Listings, shelf: Shelf, group: Str, link: Name) -> List<Text> {
  walk = table.all_by(it => it.typo_group).under((shelf.number(), group))
  first_files(walk, ((_, _, key)) => likeness.typos_between(link.key, key) is not none)
}

// Every product may have a manual.pdf, so this keeps those that share the most folders before it
// too.
fn ending_alike(table: Listings, shelves: [Shelf], link: Name) -> List<Text> {
  var found = List<Text>()
  for part_count in 1..=link.key.count("/") + 1 {
    closer = with_ending(table, shelves, listings.ending(link, part_count))
    if closer.is_empty() { break }
    found = closer
  }

  found
}

pub fn with_ending(table: Listings, shelves: [Shelf], ending: Str) -> List<Text> {
  shelves.flat_map(shelf => {
    first_files(table.all_by(it => it.ending).with_prefix((shelf.number(), ending)), _ => true)
  })
}

// Returns the addresses whose index keys are wanted, for the first few files that have one. It's
// inline and has no claims, so that each caller's proof sees which range its rows come from.
inline fn first_files<I: store.SavedKey>(
  take walk: store.Iter<Text, listings.Listing, store.InMemory, store.ByIndex<I>>,
  is_wanted: fn(I) -> Bool,
) -> List<Text> {
  spec rows = walk.rows_left()
  spec var has_skipped = false
  var addresses = List<Text>(), files = Set<Text>()
  for row in take walk {
    invariant if addresses.is_empty() and not has_skipped { identical(_rest.rows_left(), rows) }

    if not is_wanted(row.walk_key()) {
      spec has_skipped = true
      continue
    }

    addresses.push(row.key())
    _ = files.add(row.value().attachment_id)
    if files.size == max_files_per_walk { break }
  }

  addresses
}
