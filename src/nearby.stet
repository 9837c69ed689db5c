// Walks the indexes for the addresses that are close to a link, on the shelves that it's given.
import server/store
import ./likeness
import ./listings { Listings, Shelf }
import ./names { Name }

// Each walk of an index stops at this many files. Two already make a case doubtful, so the rest
// could only be further choices.
const max_files_per_walk = 20

pub fn with_key(table: Listings, shelves: [Shelf], key: Str) -> List<Text> {
  shelves.flat_map(shelf => {
    first_files(table.all_by(it => it.key).under((shelf.number(), key)), _ => true)
  })
}

pub fn close_addresses(table: Listings, shelves: [Shelf], link: Name) -> List<Text> {
  var found = Set.of([link.text])
  if link.key == "" { return found.keys() }
  groups = listings.typo_groups(link)
  for shelf in shelves {
    found.extend(
      first_files(table.all_by(it => it.key).with_prefix((shelf.number(), link.key)), _ => true)
    )
    found.extend(
      first_files(table.all_by(it => it.shape).under((shelf.number(), link.shape)), _ => true)
    )
    for group in groups { found.extend(mistyped(table, shelf, group, link)) }
  }

  found.extend(ending_alike(table, shelves, link))
  found.keys()
}

fn mistyped(table: Listings, shelf: Shelf, group: Str, link: Name) -> List<Text> {
  walk = table.all_by(it => it.typo_group).under((shelf.number(), group))
  first_files(walk, ((_, _, key)) => likeness.typos_between(link.key, key) is not none)
}

// Every product may have a manual.pdf, so this keeps those that share the most folders before it
// too.
fn ending_alike(table: Listings, shelves: [Shelf], link: Name) -> List<Text> {
  var found = List<Text>()
  for part_count in 1..=link.key.count("/") + 1 {
    ending = listings.ending(link, part_count)
    closer = shelves.flat_map(shelf => {
      first_files(table.all_by(it => it.ending).with_prefix((shelf.number(), ending)), _ => true)
    })

    if closer.is_empty() { break }
    found = closer
  }

  found
}

// Returns the addresses whose index keys are wanted, for the first few files that have one.
fn first_files<I: store.SavedKey>(
  take walk: store.Iter<Text, listings.Listing, store.InMemory, store.ByIndex<I>>,
  is_wanted: fn(I) -> Bool,
) -> List<Text> {
  var addresses = List<Text>(), files = Set<Text>()
  for row in take walk {
    if not is_wanted(row.walk_key()) { continue }
    addresses.push(row.key())
    _ = files.add(row.value().attachment_id)
    if files.size == max_files_per_walk { break }
  }

  addresses
}
