// The longest text that the page takes. The search for repairs slows with the square of the length,
// and far past this it would hang.
pub const max_lines = 1000
pub const max_characters = 100_000
