// Each account has one role, which is saved as its rank (`user.role`). A higher rank doesn't
// include a lower one, so access.stet says what each may do. An export that takes `Staff` is the
// foreman's.

pub table Role | label: Str {
  bench_hand   | "Bench hand"
  finisher     | "Finisher"
  sawyer       | "Sawyer"
  foreman      | "Foreman"
}

// The gap is for roles that are added later, since a saved rank can't change its meaning.
pub table Role.rank(self) -> Int {
  :bench_hand => 0
  :finisher   => 1
  :sawyer     => 2
  :foreman    => 5
}

pub table with_rank(rank: Int) -> Role {
  1    => :finisher
  2    => :sawyer
  5    => :foreman
  else => :bench_hand
}

claim every role: Role { with_rank(role.rank()) == role }
