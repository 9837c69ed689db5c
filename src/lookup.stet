// Works out what a link leads to, for one caller.
import ./access { Audience, may_read }
import ./state { Attachment, State }

pub type Answer = file(Attachment) | not_found

// `link` is the path after /files/, decoded once.
pub fn resolve(state: State, clearance: Audience, link: Str) -> Answer {
  attachment = state.attachment_at(link) else return :not_found
  if may_read(clearance, attachment.audience) { :file(attachment) } else { :not_found }
}
