// Whether people can create their own accounts. The plan is confidential, so the lead invites them.
pub const anyone_may_join = false
