// Something that's wrong in an input file. It has no line if it's about the whole file.
pub data Mistake { line: Int?, message: Text }
