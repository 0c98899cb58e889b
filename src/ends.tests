// Helpers for tests of a file that the office and Chaska both work on.
import server/scenarios { read_file, write_file }
import ./scene { files_in, restore, visit }

// One end of the folder that they share.
pub table End | folder: Str {
  office      | "office/chaska"
  chaska      | "chaska/office"
}

pub table End.other(self) -> End {
  :office => :chaska
  :chaska => :office
}

pub fn End.write(self, text: Str, name: Str = "plan") { write_file("{@folder}/{name}", text) }
pub fn End.text(self, name: Str = "plan") -> Text? { read_file("{@folder}/{name}") }

// Queues what's changed at this end, on a trip that's lost.
pub fn End.queue(self) {
  _ = visit(@name)
  restore("bag", [])
}

// Returns the conflicting copies that are at this end.
pub fn End.copies(self) -> List<Text> { files_in(@folder).filter(path => path.contains(" (from ")) }

// These deliver and confirm all that either end has.
pub fn make_good_trips() {
  for station in ["office", "chaska", "office", "chaska"] { _ = visit(station) }
}

// Both sides change the plan, and each gets the other's copy.
pub fn disagree(loses_first_trips: Bool = false) {
  for end in End.all {
    end.write("by {end.name}")
    if loses_first_trips { end.queue() }
  }

  make_good_trips()
}
