// Builds stored data for the tests that need no server.
import error
import server/attachments
import ./access { Audience }
import ./address { Address }
import ./corrections { Correction, Folder }
import ./dismissals { FailedLink }
import ./misses { Miss }
import ./pins { Pin }
import ./state { Attachment, State, Withdrawal }

pub fn put_file(
  edit state: State,
  id: Str,
  address: Str,
  audience: Audience = :public,
  is_withdrawn: Bool = false,
) {
  state.save(id, Attachment {
    address: Address.of(address) else panic("not an address"),
    audience,
    media_type: "text/plain",
    content: attachments.fake_file(id),
    withdrawal: if is_withdrawn { Withdrawal { reason: id, at: Moment.epoch() } } else { none },
  })
}

// Each word describes a file, and is its id: "a.pdf" is public, "staff:a.pdf" has that audience,
// "!a.pdf" is withdrawn, "a.pdf>b.pdf" was renamed, and "staff:a.pdf>public:b.pdf" was opened too.
pub fn state_of(files: Str) -> State { state_with(files.words().map(word => copy word)) }

// This takes the same descriptions one by one, so they may have spaces.
pub fn state_with(files: [Text]) -> State {
  var state = State()
  for file in files {
    var audience = Audience.public
    for step in file.trim_prefix("!").split('>') {
      (name, rest) = step.cut(':')
      if rest is not none {
        audience = Audience.from_name(name) else panic("not an audience")
      }

      put_file(edit state, file, rest else step, audience, file.starts_with("!"))
    }
  }

  state
}

fn correction_of(from: Str, to: Str) -> Correction {
  Correction {
    from: Folder.of(from) else panic("not a folder"),
    to: Folder.of(to) else panic("not a folder"),
  }
}

pub fn add_correction(edit state: State, from: Str, to: Str) {
  state.corrections.put("{from} {to}", correction_of(from, to))
}

// As in the server, later pins have later ids.
pub fn add_pin(edit state: State, link: Str, attachment_id: Str) {
  state.pins.put(link, Pin { id: "{state.pins.size().zero_pad(5)} {link}", attachment_id })
}

pub fn dismiss_link(edit state: State, link: Str) {
  state.dismissals.put(link, :link(FailedLink.of(link) else panic("it's too long")))
}

pub fn dismiss_correction(edit state: State, from: Str, to: Str) {
  state.dismissals.put("{from} {to}", :correction(correction_of(from, to)))
}

pub fn miss(link: Str, requests: Int = 1, clearance: Audience = :public) -> Miss {
  Miss { link, clearance, requests }
}

// The parts of generated addresses are few and alike, so that they often resemble each other.
pub table SampleFolder | text: Str {
  top                  | ""
  guides               | "guides/"
  guids                | "guids/"
  old                  | "old/guides/"
}

pub table Stem | text: Str {
  install      | "install"
  capital      | "Install"
  instal       | "instal"
  insatl       | "insatl"
  lnstall      | "lnstall"
  installer    | "installer"
  menu         | "menü"
  escaped      | "in%73tall"
}

pub table Version | text: Str {
  unnumbered      | ""
  v1              | "-1"
  v2              | "-2"
  v2_1            | "-2.1"
  v21             | "-21"
  v2b             | "-2b"
}

pub data SampleName { folder: SampleFolder, stem: Stem, version: Version, has_extension: Bool }

pub fn SampleName.text(self) -> Text {
  "{@folder.text}{@stem.text}{@version.text}{if @has_extension { ".pdf" } else { "" }}"
}

// A drawn value that stands for an address.
pub trait Addressed { address(self) -> Text }

pub SampleName is Addressed {
  fn address(self) -> Text { @text() }
}

// Saving an id again renames that file, and may change its audience or withdraw it.
pub data Save<I, N> { id: I, name: N, audience: Audience, is_withdrawn: Bool }

pub type SampleId = Int where 0 <= it < 12
pub type SampleSave = Save<SampleId, SampleName>

// Leaves out each save that the server would refuse, because another file has the address.
pub fn state_after<I: Shown, N: Addressed>(saves: [Save<I, N>]) -> State {
  var state = State()
  for save in saves {
    put_file(
      edit state,
      "{save.id}",
      save.name.address(),
      save.audience,
      save.is_withdrawn,
    ) catch error.Error { status: 409, .. } {}
  }

  state
}

// Returns the saves that the server accepted, and that this clearance could read the result of, of
// the files that it may still read.
pub fn witnessed(saves: [SampleSave], clearance: Audience) -> List<SampleSave> {
  state = state_after(saves)
  saves.filter(save => {
    owner = state.readable_at(clearance, save.name.text())?.0
    owner == some("{save.id}") and Int(save.audience) <= Int(clearance)
  })
}

// Returns the addresses that should be searched for this clearance.
pub fn searched_addresses(saves: [SampleSave], clearance: Audience) -> Set<Text> {
  Set.of(witnessed(saves, clearance).map(save => save.name.text()))
}

// What may happen to a link. A number is a position, and wraps around.
pub type Damage =
  | upper_case
  | encoded
  | misread
  | backslashes
  | cut_off(u8)
  | left_out(u8)
  | swapped(u8)
  | sentence_end
  | glued_parameter

pub fn Damage.applied_to(self, link: Str) -> Text {
  var chars = link.char_list()
  if chars.is_empty() { return link }
  match self {
    :upper_case => return link.upper_ascii()
    :encoded => return link.percent_encode()
    :misread => return link.replace("l", "I")
    :backslashes => return link.replace("/", "\\")
    :sentence_end => return "{link})."
    :glued_parameter => return "{link}&utm_source=mail"
    :cut_off(lost) => chars.truncate(chars.size - Int(lost) % chars.size)
    :left_out(at) => _ = chars.remove(Int(at) % chars.size)
    :swapped(at) => chars.swap(Int(at) % chars.size, (Int(at) + 1) % chars.size)
  }

  chars.map(c => "{c}").join("")
}

// A link that began as one of the saved names, so that it's seldom far from them.
pub data SampleLink { save: u8, folder: SampleFolder?, first: Damage?, second: Damage? }

pub fn SampleLink.text(self, saves: [SampleSave]) -> Text {
  if saves.is_empty() { return "install" }
  name = saves[Int(@save) % saves.size].name
  var link = SampleName { ..name, folder: @folder else name.folder }.text()
  for damage in [@first, @second] {
    if damage is some(done) { link = done.applied_to(link) }
  }

  link
}

pub data SampleCorrection { from: SampleFolder, to: SampleFolder }

pub fn add_corrections(edit state: State, corrections: [SampleCorrection]) {
  for it in corrections {
    if it.from != it.to { add_correction(edit state, it.from.text, it.to.text) }
  }
}

pub fn every_sample_name() -> List<SampleName> {
  var names = List<SampleName>()
  for folder in SampleFolder.all {
    for stem in Stem.all {
      for version in Version.all {
        for has_extension in [false, true] {
          names.push(SampleName { folder, stem, version, has_extension })
        }
      }
    }
  }

  names
}

// The claims about versions take a name's `numbers` and `shape` on trust, so this reads the digits
// itself.
pub fn digit_runs(text: Str) -> List<Text> {
  spaced = text.bytes.map(byte => if byte.is_digit() { byte } else { u8(' ') })
  spaced.utf8_lossy().words().map(run => copy run)
}
