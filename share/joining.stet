// Whether people can create their own accounts. If not, staff have to invite each of them.
// The claims in src/main.stet need this to be false.
pub const anyone_may_join = false
