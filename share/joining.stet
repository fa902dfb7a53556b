// Whether people can create their own accounts. If not, a treasurer has to invite each of them.
pub const anyone_may_join = true

// The code of the refusal that a newcomer gets. The page shows them a screen of their own for it.
pub const not_let_in = "not_let_in"
