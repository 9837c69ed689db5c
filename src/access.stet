// Who may do what.
import server/verbs

// Each role includes the ones below it. Levels are saved with the members, so keep them as they
// are.
pub const writer_level = 2
pub const editor_level = 3
pub const admin_level = 4

// Anyone can join, so a newcomer may do no more than a stranger until an admin gives them a role.
pub table Role | level: Int {
  newcomer     | 0
  customer     | 1
  writer       | writer_level
  editor       | editor_level
  admin        | admin_level
}

pub type Writer = verbs.HasRole<Text, writer_level>

// Who a file is for.
pub type Audience = public | customers | staff
