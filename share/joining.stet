// Whether people can create their own accounts. Volunteers can see animals who are hidden from
// visitors, so staff invite each of them.
pub const anyone_may_join = false
