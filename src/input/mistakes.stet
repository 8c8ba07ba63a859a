// Why an input file is refused.

pub data BadLine { line: Int, message: Text }

// What's wrong with a line, before the reader has added its number.
pub data Mistake { message: Text }
