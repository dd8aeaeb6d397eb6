// What stands wherever something is left out of a line. No signature has a dot, so this can't be
// taken for part of one.
pub const mark = "..."
