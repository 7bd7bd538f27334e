// Checks that README.md gives the sizes that its benchmark measures today.
import io
import /bench/sizes

fn main() -> u8 {
  readme = io.read_text("README.md")
  missing = (sizes.candidate_rows() + sizes.log_rows()).filter(row => not readme.contains(row))
  for row in missing { Log.line("README.md should have the row {row}") }
  if missing.is_empty() { 0 } else { 1 }
}
