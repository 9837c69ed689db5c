import ./answers { destination, summary }
import ./lookup
import ./names { Name }
import ./likeness
import ./samples {
  Damage, SampleCorrection, SampleLink, SampleSave, add_correction, add_corrections, add_pin,
  put_file, searched_addresses, state_after, state_of,
}

// Each word of `pins` is a link and an address, as in "box=a.pdf".
fn pinned_answer(files: Str, pins: Str, link: Str) -> Text {
  var state = state_of(files)
  add_correction(edit state, "old/", "new/")
  for pin in pins.words() {
    (pinned, some(address)) = pin.cut('=') else panic("not a pin")
    add_pin(edit state, pinned, state.addresses.get(address)?.attachment_id else panic("no file"))
  }

  summary(lookup.resolve(state, :public, link))
}

test pinned_answer {
  // A pin outranks a correction, a doubt and a revision, and leads to the current address.
  "new/a b", "old/a=b", "old/a"                     => "pinned b"
  "a.pdf a.png", "a.p=a.png", "a.p"                 => "pinned a.png"
  "RevBGuide", "RevAGuide=RevBGuide", "RevAGuide"   => "pinned RevBGuide"
  "a-1>a-2", "box-1=a-1", "box-1"                   => "pinned a-2"
  "!staff:secret>public:b", "box=secret", "box"     => "withdrawn b"

  // No correction leads to a pin.
  "b", "new/a=b", "old/a"                           => "ask []"

  // An exact address wins, even a former or a hidden one.
  "a>c b", "a=b", "a"                               => "renamed c"
  "!a b", "a=b", "a"                                => "withdrawn a"
  "staff:a box", "a=box", "a"                       => "ask []"

  // Otherwise the least repair wins, of those that the caller may read, and an address wins a tie.
  "x y", "a%5Fb=x a_b=y", "a%255Fb"                 => "pinned x"
  "staff:x y", "a%5Fb=x a_b=y", "a%255Fb"           => "pinned y"
  "a%5Fb y", "a_b=y", "a%255Fb"                     => "guessed a%5Fb"
  "staff:a b", "a=b", "a."                          => "pinned b"
  "staff:a>public:c b", "a=b", "a."                 => "guessed c"
  "a%5Fb y", "a_b).=y", "a%5Fb)."                   => "guessed a%5Fb"
  "a/b y", "a\\b=y", "a%5Cb"                        => "pinned y"
  "Ã©Ã©é éé%E9 y", "éé%E9=y", "éé%E9."              => "guessed Ã©Ã©é"
  "Ã©Ã©é y", "éé%E9=y", "éé%E9"                     => "pinned y"

  // Of a link's spellings, the plain one wins, and then the oldest, but a hidden file has no say.
  "x y", "a//b=x /a/b=y", "a/b"                     => "pinned x"
  "x y", "/a/b=y a//b=x", "a/b)."                   => "pinned y"
  "!x y", "a//b=x /a/b=y", "a/b"                    => "withdrawn x"
  "staff:x y", "a//b=x /a/b=y", "a/b"               => "pinned y"
  "staff:x y", "a/b=x /a/b=y", "a/b"                => "pinned y"

  // Extra slashes don't make a reading less repaired, or help a pin past an address.
  "q&amp;a y", "q&a=y", "%2F%2F%2F%2F%2Fq&amp;a"    => "guessed q&amp;a"
  "x y", "q&amp;a=x q&a.=y", "%2F%2F%2F%2Fq&amp;a." => "pinned x"
  "a/b y", "a//b=y", "a%2F%2Fb."                    => "guessed a/b"
  "staff:a/b y", "a//b=y", "a/b"                    => "ask []"

  // Another withdrawn file stops a pin if it would stop a guess, in any reading of the link.
  "!setup.pdf b", "setup=b", "setup."               => "withdrawn setup.pdf"
  "!kit-2.1 b", "kit-2=b", "kit-2"                  => "ask []"
  "!new/a b", "old/a=b", "old/a"                    => "withdrawn new/a"
  "!a%5Fb.pdf y", "a_b.pd=y", "a%5Fb.pd"            => "withdrawn a%5Fb.pdf"
  "!q&a y", "q&amp;a=y", "q&amp;a"                  => "withdrawn q&a"
  "!setup.pdf !b", "setup=b", "setup"               => "withdrawn setup.pdf"
  "!setup.pdf b", "s.=b s=setup.pdf", "s."          => "withdrawn setup.pdf"

  // These would stop no guess.
  "!tv/setup b", "fax/setup=b", "fax/setup"         => "pinned b"
  "!staff:setup.pdf b", "setup=b", "setup"          => "pinned b"
  "!staff:setup.pdf>public:c b", "setup=b", "setup" => "pinned b"
}

test "pins that were stored with extra slashes work, unless the plain link is taken" {
  files = "guides/setup.pdf guides/printers.pdf"
  pins = ["box//start-here", "box//help", "guides//setup.pdf"]
      .map(link => "{link}=guides/printers.pdf ")
      .join("")
    + "box/help=guides/setup.pdf"

  // The download route is only ever asked for the plain spelling, or for one that's encoded again.
  for (link, expected) in [
    ("box/start-here", "pinned guides/printers.pdf"),
    ("box%2F%2Fstart-here", "pinned guides/printers.pdf"),
    ("box/help", "pinned guides/setup.pdf"),
    ("box%2F%2Fhelp", "pinned guides/setup.pdf"),
    ("guides/setup.pdf", "file guides/setup.pdf"),
    ("guides%2F%2Fsetup.pdf", "guessed guides/setup.pdf"),
  ] {
    expect pinned_answer(files, pins, link) == expected
  }
}

test "a pin that's stopped doesn't give way to run-on text" {
  expect pinned_answer("a%20b.js !a_b.js,x b", "a%20b.js,=b", "a%20b.js,") == "ask [a%20b.js]"
}

// The tests below try drawn pins on drawn files, and go by the rules for pins in README.md.
data SamplePin { link: SampleLink, save: u8 }

// Damage may move a slash to the front, or beside another. This shares nothing with `plain_link`.
fn as_routed(link: Str) -> Text {
  var routed = "/{link}"
  while routed.contains("//") { routed = routed.replace("//", "/") }
  routed[1..]
}

// Returns the pins that were added, as the id of each link's file. Each is stored with an extra
// slash or none, by its link's size.
fn add_pins(edit state: State, saves: [SampleSave], drawn: [SamplePin]) -> Map<Text, Text> {
  var added = Map<Text, Text>()
  if saves.is_empty() { return added }
  for it in drawn {
    (link, id) = (as_routed(it.link.text(saves)), "{saves[Int(it.save) % saves.size].id}")
    if not state.attachments.has(id) { continue }
    add_pin(edit state, "{"/".repeat(link.size % 2)}{link}", id)
    added[link] = id
  }

  added
}

// Looks at every address, in every reading of the link, with no index.
fn is_near_withdrawn(saves: [SampleSave], clearance: Audience, link: Str, pinned_id: Str) -> Bool {
  state = state_after(saves)
  searched = searched_addresses(saves, clearance)
  readings = Readings(link).texts.map(it => Name(it))
  state.addresses.all().keys().any(address => {
    (id, file) = state.readable_at(clearance, address) else return false
    if id == pinned_id or file.withdrawal is none { return false }
    readings.any(reading => match likeness.compare(reading, Name(address)) {
      some(:repaired) => true
      none | some(:moved) => false
      some(_) => searched.has(address)
    })
  })
}

test "a pinned link gets its file, unless it's an address or is close to a withdrawn file" (
  saves: [SampleSave],
  drawn: [SamplePin],
  clearance: Audience,
) {
  unpinned = state_after(saves)
  var state = copy unpinned
  for link, id in add_pins(edit state, saves, drawn) {
    file = state.attachments.get(id) else panic("it was saved")
    if Int(file.audience) > Int(clearance) { continue }
    answer = lookup.resolve(state, clearance, link)
    if state.addresses.has(link) {
      expect answer == lookup.resolve(unpinned, clearance, link)
    } else if is_near_withdrawn(saves, clearance, link, id) {
      expect answer is :withdrawn(_, _) | :not_found(_)
    } else if file.withdrawal is some(why) {
      expect answer == :withdrawn(file.address, why)
    } else {
      expect answer == :pinned(file.address)
    }
  }
}

test "a pin changes no answer but for a link that's repaired into it, and a caller who may read it" (
  saves: [SampleSave],
  corrections: [SampleCorrection],
  drawn: SamplePin,
  then: [Damage],
  clearance: Audience,
) {
  var unpinned = state_after(saves)
  add_corrections(edit unpinned, corrections)
  var state = copy unpinned
  for pinned, id in add_pins(edit state, saves, [drawn]) {
    file = state.attachments.get(id) else panic("it was saved")
    for link in then.map(it => it.applied_to(pinned)) + [copy pinned] {
      answer = lookup.resolve(state, clearance, link)
      if answer == lookup.resolve(unpinned, clearance, link) { continue }
      expect Readings(link).texts.any(it => as_routed(it) == pinned)
      expect Int(file.audience) <= Int(clearance)
      expect if file.withdrawal is some(why) {
        answer == :withdrawn(file.address, why)
      } else {
        answer is not :withdrawn(_, _) and destination(state, answer) == some(id)
      }
    }
  }
}

test "no pin redirects a damaged link to a withdrawn file, even if a correction leads there" (
  saves: [SampleSave],
  done: Damage,
) {
  // These may change a number, move a slash or swap a link's two ends, and it then matches nothing.
  // The first test says what a mistyped link gets.
  if done is :left_out(_) | :swapped(_) { return }

  var state = state_after(saves)
  put_file(edit state, "live", "elsewhere")
  add_correction(edit state, "lost/", "")
  for address in state.addresses.all().keys() {
    if state.readable_at(:staff, address)?.1.withdrawal is none { continue }
    for link in [done.applied_to(address), "lost/{address}"] {
      add_pin(edit state, link, "live")
      for sent in [link[..], "{link})."] {
        expect destination(state, lookup.resolve(state, :staff, sent)) != some("live")
      }
    }
  }
}
