// For tests that call the state directly, with no connection to sign in on.
pub fn secondary(name: Str) -> Secondary { Secondary { name } }
