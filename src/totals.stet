// The one place where `release` may panic.

// Adds to a count of attempts or events, or to a chain's length. It takes 2^63 calls, or a chain of
// over 2^31 tasks, to overflow one.
pub fn add(total: Int, amount: Int) -> Int { total + amount }
