// Whether people can create their own accounts. They can't, since a trainee could hand in nonsense
// from a second account and read the ranges there. Supervisors invite each of them.
pub const anyone_may_join = false
