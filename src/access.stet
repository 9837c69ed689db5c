// Who may do what.
import server/verbs

// Each role includes the ones below it. Joining gives role 0, which is no better than a stranger's.
pub const writer_role = 2
pub const admin_role = 4

pub type Writer = verbs.HasRole<Text, writer_role>

// Who a file is for.
pub type Audience = public | customers | staff
