// Who may do what.
import server/http
import server/verbs

// Each role includes the ones below it. Levels are saved with the members, so keep them as they
// are.
pub const writer_level = 2
pub const editor_level = 3
pub const admin_level = 4

// Anyone can join, so a newcomer may do no more than a stranger until an admin gives them a role.
pub table Role | level: Int {
  newcomer     | 0
  customer     | 1
  writer       | writer_level
  editor       | editor_level
  admin        | admin_level
}

pub type Writer = verbs.HasRole<Text, writer_level>
pub type Editor = verbs.HasRole<Text, editor_level>

// Who a file is for.
pub type Audience = public | customers | staff

// Returns the narrowest audience that the caller belongs to, which the code calls their clearance.
pub fn clearance_of(visitor: http.IfSignedIn<Text>) -> Audience {
  // Strangers and newcomers are the public, and only writers and above are staff.
  claim match visitor.caller {
    none => result is :public
    some(member) =>
      (result is :public) == (member.role < 1) and (result is :staff) == (member.role >= 2)
  }

  clearance_at(visitor.caller?.role else Role.newcomer.level)
}

fn clearance_at(level: Int) -> Audience {
  if level >= writer_level {
    :staff
  } else if level >= Role.customer.level {
    :customers
  } else {
    :public
  }
}

expect Role.all.map(role => clearance_at(role.level))
  == [:public, :customers, :staff, :staff, :staff]

pub table may_read(clearance: Audience, audience: Audience) -> Bool {
  _          | :public    => true
  :customers | :customers => true
  :staff     | _          => true
  _          | _          => false
}

// The public reads nothing that's restricted, and nobody but staff reads what's for staff.
claim every audience: Audience { may_read(:public, audience) == (audience is :public) }
claim every clearance: Audience { may_read(clearance, :staff) == (clearance is :staff) }

// Staff read everything, and customers all that isn't for staff.
claim every audience: Audience {
  may_read(:staff, audience) and may_read(:customers, audience) == (audience is not :staff)
}

pub fn wider(a: Audience, b: Audience) -> Audience {
  claim every clearance: Audience {
    may_read(clearance, result) == (may_read(clearance, a) or may_read(clearance, b))
  }

  if may_read(a, b) { b } else { a }
}

pub fn narrower(a: Audience, b: Audience) -> Audience {
  claim every clearance: Audience {
    may_read(clearance, result) == (may_read(clearance, a) and may_read(clearance, b))
  }

  if may_read(a, b) { a } else { b }
}
