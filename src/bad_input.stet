// The failure that refuses a day, before any result is printed.
import io

// The message names the option or the file, and the line if there is one.
pub data BadInput { message: Text }

// Refuses a file that's missing.
pub fn stat_of(file: Path) -> io.Stat {
  stat = io.stat(file) catch e { fail BadInput { message: e.unquoted() } }
  stat else fail BadInput { message: io.error(file, :missing).unquoted() }
}
