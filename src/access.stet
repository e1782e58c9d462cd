// Who may do what.

// Everyone who signs up is a student, whose role is 0.
pub const instructor_role = 1

pub fn is_instructor(role: Int) -> Bool { role >= instructor_role }
