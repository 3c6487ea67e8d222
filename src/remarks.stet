// What the user is told about the file of tasks.

// A warning or a mistake, and the line of the file that it's about.
pub data Remark { line: Int, message: Text }

// The failure for a file that can't be charted. The warnings cover as much of it as was read, since
// one of them may be the cause of a mistake.
pub data Refusal { warnings: List<Remark>, mistakes: List<Remark> }
