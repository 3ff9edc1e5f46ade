// Each account has one role, which is saved as its rank (`user.role`). An export that takes `Staff`
// in place of `User` refuses anyone but a lead.

pub type Role = member | lead

// The gap is for roles that are added later, since a saved rank can't change its meaning.
pub table Role.rank(self) -> Int {
  :member => 0
  :lead   => 5
}

pub fn is_lead(rank: Int) -> Bool { rank >= Role.lead.rank() }

pub fn with_rank(rank: Int) -> Role {
  if is_lead(rank) { :lead } else { :member }
}

claim every role: Role { is_lead(role.rank()) == (role is :lead) }
