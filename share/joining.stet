// Whether people can create their own accounts. A shop's work is its own, so the foreman invites.
pub const anyone_may_join = false
