import tasks
import ./access { Audience }
import ./samples {
  Damage, SampleCorrection, SampleId, SampleLink, SampleSave, add_correction, add_corrections,
  add_pin, dismiss_correction, dismiss_link, state_after, state_of,
}

// Each word of `links` is one failed request by the public.
fn proposed_in(state: State, links: Str) -> Text {
  misses = links.words().map(link => Miss { link, clearance: :public, requests: 1 })
  propose(state, misses)
    .map(it => "{it.correction.from}>{it.correction.to} {it.requests}")
    .join(", ")
}

fn proposed(files: Str, links: Str) -> Text { proposed_in(state_of(files), links) }

test proposed {
  "new/a new/b", ""                                 => ""
  "new/a new/b", "old/a"                            => ""
  "new/a new/b", "old/a OLD%2FB. old/c"             => "old/>new/ 2"
  "new/a new/b", "x/a x/b y/a y/b y/a"              => "y/>new/ 3, x/>new/ 2"
  "new/a new/b", "a b"                              => ">new/ 2"
  "a b", "files/a files/b"                          => "files/> 2"
  "new/tv/manual new/fax/manual", "old/tv/manual old/fax/manual" => "old/>new/ 2"
  "en/a de/a en/b", "old/a old/a old/b"             => "old/>en/ 3, old/>de/ 2"
  "new/a>new/b", "old/a old/a"                      => "old/>new/ 2"
  "new/a !staff:old/ab>public:b", "old/a old/a"     => "old/>new/ 2"

  // These would be refused, or would still fail, or don't fail any more.
  "v2/a", "v1/a v1/a"                               => ""
  "!new/a", "old/a old/a"                           => ""
  "staff:new/a", "old/a old/a"                      => ""
  "staff:new/a>public:b", "old/a old/a"             => ""
  "new/a staff:old/a", "old/a old/a"                => ""
  "new/a !old/ab", "old/a old/a"                    => ""
  "new/q&a !new/q&amp;a", "old/q&amp;a old/q&amp;a" => ""
  "new/a old/A", "old/a old/a"                      => ""
}

test "a correction isn't proposed once it has been added" {
  var state = state_of("new/a")
  add_correction(edit state, "Old/", "new/")
  expect proposed_in(state, "old/a old/a") == ""
}

test "a request isn't counted if a pin answers it, for its own caller" {
  for (id, expected) in [("x", "old/>new/ 2"), ("!y", "old/>new/ 2"), ("staff:z", "old/>new/ 4")] {
    var state = state_of("new/a new/b x !y staff:z")
    add_pin(edit state, "old/a", id)
    expect proposed_in(state, "old/a old/a). old/b old/b") == expected
  }
}

test "a request isn't counted if it's an address with run-on text" {
  // The link's only choice is a former address of the file that it begins with.
  links = "old/a.js,b old/a.js,b"
  expect proposed("new/a.js,b>c", links) == "old/>new/ 2"
  expect proposed("new/a.js,b>old/a.js", links) == ""
}

test "the 20 that rescue the most are shown" {
  folders = List.filled_by(150, i => "x".repeat(i + 1))
  misses =
    List.filled_by(150, i => Miss { link: "{folders[i]}/a", clearance: :public, requests: i + 1 })
  expect propose(state_of("new/a"), misses).map(it => it.requests)
    == List.filled_by(20, i => 150 - i)
}

test "what's dismissed takes no place among the proposals, or among those that are tried" {
  folders = List.filled_by(150, i => "x".repeat(i + 1))
  misses =
    List.filled_by(150, i => Miss { link: "{folders[i]}/a", clearance: :public, requests: i + 1 })
  var state = state_of("new/a")
  is_by_link = each(false, true)
  for folder in folders[30..] {
    if is_by_link {
      dismiss_link(edit state, "{folder}/a")
    } else {
      dismiss_correction(edit state, "_{folder.upper_ascii()}/", "Né-w/")
    }
  }

  expect propose(state, misses).map(it => it.requests) == List.filled_by(20, i => 30 - i)
}

test "a dismissed correction leaves the others from its folder" {
  var state = state_of("en/a de/a")
  dismiss_correction(edit state, "old/", "de/")
  expect proposed_in(state, "old/a old/a") == "old/>en/ 2"
}

data SampleMiss {
  save: u8,
  folder: samples.SampleFolder,
  damage: Damage?,
  clearance: Audience,
  requests: u8,
  pinned_to: SampleId?,
}

test "each proposal rescues just the requests that it says, once it's added" (
  saves: [SampleSave],
  earlier: SampleCorrection?,
  drawn: [SampleMiss],
) {
  if saves.is_empty() { return }
  var state = state_after(saves)
  if earlier is some(correction) { add_corrections(edit state, [correction]) }
  misses = drawn.map(it => {
    link =
      SampleLink { save: it.save, folder: it.folder, first: it.damage, second: none }.text(saves)
    Miss { link, clearance: it.clearance, requests: it.requests }
  })

  for at, it in drawn {
    if it.pinned_to is some(id) and state.attachments.has("{id}") {
      add_pin(edit state, misses[at].link, "{id}")
    }
  }

  failing = misses.filter(it => lookup.resolve(state, it.clearance, it.link) is :not_found(_))
  for proposal in propose(state, misses) {
    var corrected = copy state
    add_correction(edit corrected, proposal.correction.from, proposal.correction.to)
    rescued = failing.filter(it => lookup.resolve(corrected, it.clearance, it.link) is :guessed(_))
    expect proposal.requests == rescued.sum(it => it.requests)
  }
}

// Strangers write the links, so each miss has to fit in its share of a request's 256 MiB. The short
// links can be corrected, so each nominates a folder for every namesake.
test "a full list of any misses fits in one request's memory" {
  state = state_of(List.filled_by(20, i => "product-{"x".repeat(i)}/manual.pdf").join(" "))
  unit = each("a", "a/", "a-", "é", "%2541", "\u{3316}", "\u{fdfa}")
  padding = unit.repeat(each(240, 1_000) / unit.size)
  sample = List.filled_by(100, i => {
    link = "{Char(u8('a' + i / 10))}{Char(u8('a' + i % 10))}{padding}z/manual.pdf"
    Miss { link, clearance: :public, requests: 2 }
  })

  share = (256 << 20) / misses.max_misses * sample.size
  _ = tasks.isolated(limits: tasks.Limits { memory: share }, () => propose(state, sample).size)
}
