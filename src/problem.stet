// The failures that the command words itself.
import io

// What's wrong with an input, in words for the person who has to mend it.
pub data Problem { message: Text }

pub fn Problem.new(message: Str) -> Problem { Problem { message } }

// Says where the problem is, as in "plots.csv" or "line 3".
pub fn Problem.at(self, place: Str) -> Problem { Problem("{place}: {@message}") }

// The map or the printout couldn't be written.
pub data LostOutput { cause: io.Error }
