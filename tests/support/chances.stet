// This isn't a .tests file, since the programs in tests/large use it too.
import path_algebra { Chance }

// Whether two chances are the same but for rounding. The logarithm of an impossible one is
// infinite, so it's only compared by `==`.
pub fn are_near(a: Chance, b: Chance) -> Bool { a == b or a.ln.is_near(b.ln, 1e-12) }
