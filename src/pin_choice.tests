import ./answers { destination }
import ./lookup
import ./names { Name }
import ./likeness
import ./samples {
  Damage, SampleCorrection, SampleLink, SampleSave, add_corrections, add_pin, searched_addresses,
  state_after,
}

// The tests below try drawn pins on drawn files, and go by the rules for pins in README.md.
data SamplePin { link: SampleLink, save: u8 }

// Damage may move a slash to the front, or beside another. This shares nothing with `plain_link`.
fn as_routed(link: Str) -> Text {
  var routed = "/{link}"
  while routed.contains("//") { routed = routed.replace("//", "/") }
  routed[1..]
}

// Returns the pins that were added, as the id of each link's file. Each is stored with an extra
// slash or none, by its link's size.
fn add_pins(edit state: State, saves: [SampleSave], drawn: [SamplePin]) -> Map<Text, Text> {
  var added = Map<Text, Text>()
  if saves.is_empty() { return added }
  for it in drawn {
    (link, id) = (as_routed(it.link.text(saves)), "{saves[Int(it.save) % saves.size].id}")
    if not state.attachments.has(id) { continue }
    add_pin(edit state, "{"/".repeat(link.size % 2)}{link}", id)
    added[link] = id
  }

  added
}

// Looks at every address, in every reading of the link, with no index.
fn is_near_withdrawn(saves: [SampleSave], clearance: Audience, link: Str, pinned_id: Str) -> Bool {
  state = state_after(saves)
  searched = searched_addresses(saves, clearance)
  readings = damage.variants(damage.readings(link)).map(it => Name(it))
  state.addresses.all().keys().any(address => {
    (id, file) = state.readable_at(clearance, address) else return false
    if id == pinned_id or file.withdrawal is none { return false }
    readings.any(reading => match likeness.compare(reading, Name(address)) {
      some(:repaired) => true
      none | some(:moved) => false
      some(_) => searched.has(address)
    })
  })
}

test "a pinned link gets its file, unless it's an address or is close to a withdrawn file" (
  saves: [SampleSave],
  drawn: [SamplePin],
  clearance: Audience,
) {
  unpinned = state_after(saves)
  var state = copy unpinned
  for link, id in add_pins(edit state, saves, drawn) {
    file = state.attachments.get(id) else panic("it was saved")
    if Int(file.audience) > Int(clearance) { continue }
    answer = lookup.resolve(state, clearance, link)
    if state.addresses.has(link) {
      expect answer == lookup.resolve(unpinned, clearance, link)
    } else if is_near_withdrawn(saves, clearance, link, id) {
      expect answer is :withdrawn(_, _) | :not_found(_)
    } else if file.withdrawal is some(why) {
      expect answer == :withdrawn(file.address, why)
    } else {
      expect answer == :pinned(file.address)
    }
  }
}

test "a pin changes no answer but for a link that's repaired into it, and a caller who may read it" (
  saves: [SampleSave],
  corrections: [SampleCorrection],
  drawn: SamplePin,
  then: [Damage],
  clearance: Audience,
) {
  var unpinned = state_after(saves)
  add_corrections(edit unpinned, corrections)
  var state = copy unpinned
  for pinned, id in add_pins(edit state, saves, [drawn]) {
    file = state.attachments.get(id) else panic("it was saved")
    for link in then.map(it => it.applied_to(pinned)) + [copy pinned] {
      answer = lookup.resolve(state, clearance, link)
      if answer == lookup.resolve(unpinned, clearance, link) { continue }
      expect damage.variants(damage.readings(link)).any(it => as_routed(it) == pinned)
      expect Int(file.audience) <= Int(clearance)
      expect if file.withdrawal is some(why) {
        answer == :withdrawn(file.address, why)
      } else {
        answer is not :withdrawn(_, _) and destination(state, answer) == some(id)
      }
    }
  }
}

test "no pin redirects a damaged link to a withdrawn file, even if a correction leads there" (
  saves: [SampleSave],
  done: Damage,
) {
  // These may change a number, move a slash or swap a link's two ends, and it then matches nothing.
  // The first test says what a mistyped link gets.
  if done is :left_out(_) | :swapped(_) { return }

  var state = state_after(saves)
  samples.put_file(edit state, "live", "elsewhere")
  samples.add_correction(edit state, "lost/", "")
  for address in state.addresses.all().keys() {
    if state.readable_at(:staff, address)?.1.withdrawal is none { continue }
    for link in [done.applied_to(address), "lost/{address}"] {
      add_pin(edit state, link, "live")
      for sent in [link[..], "{link})."] {
        expect destination(state, lookup.resolve(state, :staff, sent)) != some("live")
      }
    }
  }
}
