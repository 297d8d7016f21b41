// What the program says on standard error.
import system

pub const program_name: Literal = "potato-markers"

// Prints one line after the program's name, with any control characters escaped.
pub fn log(message: Str) { Log.line("{program_name}: {system.unquoted_line(message)}") }

pub fn log_passes(passes: i128) {
  log("this takes about {passes} passes; more --memory would need fewer")
}
