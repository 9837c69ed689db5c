// These cover what the proof takes for granted, that hidden files make no difference to the leads.
import ./access { Audience }
import ./answers { summary }
import ./leads
import ./lookup
import ./names { Name }
import ./readings { Readings }
import ./run_on
import ./samples {
  SampleCorrection, SampleLink, SampleName, SampleSave, add_correction, add_corrections, put_file,
  state_after, state_of, witnessed,
}

// Builds the state again, as if the files that this clearance may not read had never been uploaded,
// and the others had never had the names that it couldn't see, apart from those that were `sent`.
fn without_hidden(state: State, clearance: Audience, sent: [Text]) -> State {
  var unaware = State()
  unaware.corrections = copy state.corrections
  for (id, attachment) in state.attachments.all().to_list() {
    if Int(attachment.audience) > Int(clearance) { continue }
    for address in state.addresses_of(id) {
      listing = state.addresses.get(address) else panic("it was just listed")
      if Int(listing.widest_audience) > Int(clearance) and not sent.has(address) { continue }
      put_file(edit unaware, id, address, listing.widest_audience)
    }

    unaware.save(id, attachment)
  }

  unaware
}

fn sent_whole(link: Str) -> List<Text> {
  readings = Readings(link)
  fronts = run_on.fronts(readings)
  readings.texts + fronts + fronts.flat_map(front => run_on.longer_starts(readings, front))
}

// Returns each link, and then each with run-on text.
fn with_run_on_text(links: [Text]) -> List<Text> { links + links.map(link => "{link} for details") }

fn expect_no_difference(state: State, clearance: Audience, links: [Text]) {
  sent = links.flat_map(link => sent_whole(link))
  unaware = without_hidden(state, clearance, sent)
  for link in links {
    expect leads.all(state.addresses, state.corrections, clearance, Name(link), [link])
      == leads.all(unaware.addresses, unaware.corrections, clearance, Name(link), [link])
    expect leads.withdrawn_namesakes(state.addresses, clearance, Name(link))
      == leads.withdrawn_namesakes(unaware.addresses, clearance, Name(link))

    (answer, expected) =
      (lookup.resolve(state, clearance, link), lookup.resolve(unaware, clearance, link))
    is_hidden_address = state.addresses.has(link) and not unaware.addresses.has(link)
    if is_hidden_address and expected is :guessed(_) | :withdrawn(_, _) {
      expect answer is :not_found(_)
    } else {
      expect answer == expected
    }
  }
}

test "hidden files change no answer, except to stop a guess at their own address" (
  saves: [SampleSave],
  corrections: [SampleCorrection],
  typed: SampleName,
  damaged: [SampleLink],
) {
  var state = state_after(saves)
  add_corrections(edit state, corrections)
  links = with_run_on_text(damaged.map(link => link.text(saves)) + [typed.text()])
  for clearance in [Audience.public, :customers] { expect_no_difference(state, clearance, links) }
}

// Drawn states are too small to reach the limit on a walk. Each crowd here sorts before the files
// that may be read.
test "a crowd of hidden files and names pushes nothing out of any index" {
  var state =
    state_of("new/tv/setupguide.pdf customers:new/tv/setupguide.png !new/tv/setupguide.zip")
  add_correction(edit state, "old/", "new/")
  for i in 1..=25 {
    (dashes, letter) = ("-".repeat(i), Char(u8('a' + i)))
    for address in [
      "NEW/tv/setupguide{dashes}.pdf",
      "new/tv/setupguide-a{letter}.pdf",
      "new/tv/s{letter}tupguide.pdf{dashes}",
      "a{letter}/fax/setupguide.pdf",
    ] {
      put_file(edit state, address, address, :staff, is_withdrawn: false)
      put_file(edit state, "{address}-", "{address}_", :staff, is_withdrawn: true)

      // A public file's private name is hidden too.
      put_file(edit state, "{address}~", "{address}!", :staff)
      put_file(edit state, "{address}~", "{state.addresses.size()}")
    }
  }

  links: List<Text> = [
    "new/tv/setupguide.p", "New/tv/setupguide.pdf", "new/tv/setupgulde.pdf", "new/tv/stupguide.pdf",
    "old/tv/setupguide.pdf", "OLD%2Ftv%2Fsetupguide.pdf", "setupguide.pdf",
    "other/fax/setupguide.pdf",
  ]

  for clearance in [Audience.public, :customers] { expect_no_difference(state, clearance, links) }
  for link in links {
    expect summary(lookup.resolve(state, :public, link)).contains("new/tv/setupguide.pdf")
  }
}

// This goes by what the writers did, and not by what the listings say of it.
test "a name that a caller could never see changes no answer, unless they send the whole of it" (
  drawn: [SampleSave],
  corrections: [SampleCorrection],
  damaged: [SampleLink],
) {
  // With fewer files, each has a longer history.
  saves = drawn.map(save => SampleSave { ..save, id: save.id % 3 })
  var state = state_after(saves)
  add_corrections(edit state, corrections)
  links = with_run_on_text(damaged.map(link => link.text(saves)))
    + saves.map(save => save.name.text().upper_ascii())
    + ["i", "g"]

  for clearance in Audience.all {
    var unaware = state_after(witnessed(saves, clearance))
    add_corrections(edit unaware, corrections)
    for link in links {
      is_sent_whole = sent_whole(link)
        .any(reading => state.addresses.has(reading) and not unaware.addresses.has(reading))
      if is_sent_whole { continue }
      expect lookup.resolve(state, clearance, link) == lookup.resolve(unaware, clearance, link)
    }
  }
}

test "a name that a caller could see at any time is still searched" (drawn: [SampleSave]) {
  saves = drawn.map(save => SampleSave { ..save, id: save.id % 3 })
  state = state_after(saves)
  for clearance in Audience.all {
    for save in witnessed(saves, clearance) {
      address = save.name.text()
      found = leads.all(state.addresses, state.corrections, clearance, Name("_{address}"), [])
      expect found.any(lead => lead.name.text == address)
    }
  }
}
