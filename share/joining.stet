// Whether people can ask to join. If not, the board has to invite each of them.
pub const anyone_may_join = true
