// The seeds of the page's dice.

// These are drawn together, so that a test's dice don't depend on which module starts first.
pub var first_world = fresh()
pub var demonstration = fresh()

pub fn fresh() -> u32 { u32(Random.below(1_000_000)) }
