// Writes the full working to a file in the election's folder.
import io
import ./desk { Desk }
import ./working

// Prints the election that's shown, and returns a notice of how that went.
pub fn write(folder: Path, desk: Desk) -> Text {
  (name, text) = match desk.comparison() {
    some(comparison) => ("recount.txt", working.trial_text(desk.shown().election, comparison))
    none => ("working.txt", working.text(desk.official.election))
  }

  io.save("{folder}/{name}", text) catch e { return "NOT PRINTED: {e}" }
  "The full working is ready to print: {name} in {folder.display()}"
}
