// The limits that main sets on every request.

pub const largest_body = 1 << 20

// A check expands every toy for each date on which it changes, inside a transaction. In a large
// studio, that takes longer than the library's usual limits on CPU time and on an idle transaction.
pub const longest_check = 20s

// This includes any wait for a lock.
pub const longest_request = 30s
