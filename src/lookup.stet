// Works out what a link leads to, for one caller.
import ./access { Audience }
import ./address { Address }
import ./state { Attachment, State, Withdrawal }

pub type Answer = file(Attachment) | renamed(Address) | withdrawn(Withdrawal) | not_found

// `link` is the path after /files/, decoded once.
pub fn resolve(state: State, clearance: Audience, link: Str) -> Answer {
  (_, attachment) = state.readable_at(clearance, link) else return :not_found
  if attachment.withdrawal is some(withdrawal) { return :withdrawn(withdrawal) }
  if attachment.address == link { :file(attachment) } else { :renamed(attachment.address) }
}
