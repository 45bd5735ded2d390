// The form in which both models give a gap or an arc. Keep code out of this file, since a slip that
// they shared would change both.

pub data Span { start: Int, end: Int, length: Int }
