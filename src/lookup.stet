// Works out what a link leads to, for one caller.
import ./access { Audience }
import ./address { Address }
import ./search { Findings }
import ./state { Attachment, State, Withdrawal }
import ./verdict { Match }

pub type Answer =
  | file(Attachment)
  | renamed(Address)
  | withdrawn(address: Text, withdrawal: Withdrawal)
  | guessed(Match)
  | not_found(choices: List<Match>)

// `link` is the path after /files/, decoded once.
pub fn resolve(state: State, clearance: Audience, link: Str) -> Answer {
  (_, attachment) = state.readable_at(clearance, link) else return rescue(state, clearance, link)
  if attachment.withdrawal is some(withdrawal) { return :withdrawn(link, withdrawal) }
  if attachment.address == link { :file(attachment) } else { :renamed(attachment.address) }
}

fn rescue(state: State, clearance: Audience, sent: Str) -> Answer {
  Findings { link, matches } = search.find(state, clearance, sent)

  // The link isn't broken if it's the address of a hidden file, so it mustn't lead to another.
  if not state.addresses.has(sent) and verdict.clear_match(link, matches) is some(chosen) {
    attachment = state.attachments.get(chosen.attachment_id) else panic("it was just found")
    if attachment.withdrawal is some(withdrawal) {
      return :withdrawn(chosen.target.text, withdrawal)
    }

    return :guessed(chosen)
  }

  :not_found(verdict.choices(link, matches))
}
