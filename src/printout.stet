// What a run prints: the report, or the stand table and its warnings.
import io
import ./problem { LostOutput }

pub data Printout { text: Text, warnings: List<Text> = [] }

// A warning that can't be delivered is dropped, and changes neither the text nor the exit code.
pub fn Printout.print(self) {
  for warning in @warnings { io.print_error(warning) }
  io.with_stdout(add => add(@text)) catch cause { fail LostOutput { cause } }
}
