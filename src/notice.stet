// The lines that the tool writes to standard error.
import system

pub const program_name = "regressions"

// Writes the whole message on one line. A log would otherwise quote it, and cut a long one short.
pub fn print(message: Str) { Log.line(system.unquoted_line("{program_name}: {message}")) }
