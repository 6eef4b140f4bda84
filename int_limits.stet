// Use this in place of `Int.max_value()` in a `proved require`. A call there gets an importer's
// `must not panic` refused.
pub const max_int = Int.max_value()
