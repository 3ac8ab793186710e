// Adds up counts, such as those of nodes, symbols, characters or bytes.

// Each count is of things that the package has held in memory, or has read one at a time. Memory or
// time runs out long before this can panic.
pub fn add_counts(a: Size, b: Size) -> Size { Size.of(a + b) else panic("no count reaches 2^56") }
