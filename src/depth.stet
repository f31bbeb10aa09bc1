// A bound on how deep a recursive definition may go. It has no upper limit, and is for an `any` to
// range over.
pub spec data Depth { count: Int }
