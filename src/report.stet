// The plain report that ends a visit.
import printf
import ./ledger { Ledger }
import ./names { StationName }
import ./versions { Id }

pub type Report { pub text: Text = "" }

// Adds a heading and its lines, unless there are none. A file's name can't start a line of its own.
fn Report.add_list(edit self, heading: Str, lines: [Text]) {
  if lines.is_empty() { return }
  @text.add("{heading} ({lines.size}):\n")
  for line in lines { @text.add("  {printf.replace_control_chars(line)}\n") }
}

// `packed` has the parcels that are in the courier's folder.
pub fn Report.add_partner(
  edit self,
  here: StationName,
  partner: StationName,
  ledger: Ledger,
  packed: Set<Id>,
) {
  if not @text.is_empty() { @text.add("\n") }
  @text.add("== {here} and {partner} ==\n")
  @add_list("Owed to {partner}, until it confirms", ledger.queue.map(parcel => {
    where_now = if packed.has(parcel.version.id) { "in the folder" } else { "left behind" }
    "#{parcel.number} {parcel.path} ({where_now})"
  }))

  if ledger.queue.is_empty() { @text.add("Nothing is owed.\n") }
}

pub fn Report.add_problems(edit self, problems: [Text]) {
  if not @text.is_empty() and not problems.is_empty() { @text.add("\n") }
  @add_list("Problems", problems)
}
