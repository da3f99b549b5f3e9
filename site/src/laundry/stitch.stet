// A stitch of metal thread, which joins two neighboring sites of a piece.

// `current` is how much charge it has lately carried from `a` to `b`.
pub data Stitch { a: Size, b: Size, current: F32 = 0 }
