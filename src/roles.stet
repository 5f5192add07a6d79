// Roles, as server/members stores them. A higher one includes those below it.
pub const member = 0
pub const moderator = 1
pub const admin = 2
