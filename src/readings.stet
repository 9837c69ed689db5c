// The ways to read a link, and the orders in which they're tried. A reading is the link as it was
// sent, or with some or all of its damage undone. A real address may look damaged, as "100%25.pdf"
// does, so each is worth looking up.
import ./address { plain_link }
import ./damage

pub type Readings {
  pub readonly sent: Text,
  pub readonly fully_repaired: Text,
  pub readonly texts: List<Text>,  // Every reading, including those two.
}
  claim @texts.has(@sent) and @texts.has(@fully_repaired)
  claim @texts == damage.with_shortcuts(damage.repair_steps(@sent))

pub fn Readings.new(sent: Str) -> Readings {
  claim result.sent == sent

  steps = damage.repair_steps(sent)
  Readings { sent, fully_repaired: steps[steps.size - 1], texts: damage.with_shortcuts(steps) }
}

// The orders below take a longer reading for a less repaired one. That's only a rule of thumb:
// turning a backslash around keeps the size, and decoding "éé%E9s" as Latin-1 gives the longer
// "Ã©Ã©és".

// The order for addresses, which goes by size alone. The link itself needn't come first, since it's
// looked up before any search.
pub fn Readings.least_repaired_first(self) -> List<Text> { @texts.sorted_by(it => -it.size) }

// The order for names that are only spelled alike.
pub fn Readings.most_repaired_first(self) -> List<Text> {
  [copy @fully_repaired] + @least_repaired_first().reversed()
}

// The order for pins. A pin on the link itself has to win, whatever its size. And a pin covers
// every spelling of its slashes, so extra ones don't count toward a reading's size.
pub fn Readings.in_pin_order(self) -> List<Text> {
  claim result.size > 0 and result[0] == @sent
  claim every reading in result { @texts.has(reading) }

  [copy @sent] + @texts.sorted_by(it => -plain_link(it).size)
}

// Returns whether a pin on one reading comes before an address that's another. Size isn't enough
// here, so it also does if it can be repaired into the address.
pub fn is_less_repaired(pinned: Str, address: Str) -> Bool {
  pinned != address
    and (plain_link(pinned).size > address.size or Readings(pinned).texts.has(address))
}
