// The plain report that ends a visit, and the status.
import printf
import ./ledger { Arrival, Ledger, Notice }
import ./names { StationName }
import ./packing { Outcome }
import ./versions { Id }

pub type Report { pub text: Text = "" }

// Adds a heading and its lines, unless there are none. A file's name can't start a line of its own.
fn Report.add_list(edit self, heading: Str, lines: [Text]) {
  if lines.is_empty() { return }
  @text.add("{heading} ({lines.size}):\n")
  for line in lines { @text.add("  {printf.replace_control_chars(line)}\n") }
}

pub fn Report.add_route(edit self, stops: [StationName]) {
  @text.add("This folder goes to {stops.join(", ")}.\n")
}

// `outcomes` says which parcels are in the courier's folder, and `repeats` counts the old copies
// that were found there.
pub fn Report.add_partner(
  edit self,
  here: StationName,
  partner: StationName,
  ledger: Ledger,
  is_on_route: Bool,
  outcomes: Map<Id, Outcome>,
  repeats: Int,
) {
  if not @text.is_empty() { @text.add("\n") }
  @text.add("== {here} and {partner} ==\n")
  @add_list(
    "Arrived",
    ledger.arrived_news
      .sorted_by(arrival => arrival.parcel.number)
      .map(arrival => arrival_line(partner, arrival)),
  )
  if ledger.arrived_news.is_empty() { @text.add("Nothing arrived.\n") }
  if repeats > 0 {
    @text.add("Skipped {repeats.with_noun("parcel", "parcels")} that had arrived before.\n")
  }

  @add_list("Confirmed as saved by {partner}", ledger.confirmed_news.map(notice_line))
  @add_list("Owed to {partner}, until it confirms", ledger.queue.map(parcel => {
    where_now = match outcomes.get(parcel.version.id) {
      _ if not is_on_route => "left behind: not on this route"
      some(:packed) => "in the folder"
      some(:no_room) | some(:too_large) =>
        "left behind: no room for its {parcel.version.contents.size.with_commas()} bytes"
      some(:failed) | none => "left behind: see the problems below"
    }

    "#{parcel.number} {parcel.path} ({where_now})"
  }))

  @add_list(
    "Still to come from {partner}",
    ledger.expected.values().sorted_by(notice => notice.number).map(notice_line),
  )
  if ledger.queue.is_empty() and ledger.expected.is_empty() { @text.add("Nothing is owed.\n") }
}

// What's waiting between a station and one partner.
pub data Tally { owed_sizes: List<Size>, to_come: Size }

pub fn Report.add_tally(edit self, partner: StationName, tally: Tally) {
  owed = "{tally.owed_sizes.size} owed ({tally.owed_sizes.sum().with_commas()} bytes)"
  @text.add("{partner}: {owed}, {tally.to_come} still to come\n")
}

pub fn Report.add_problems(edit self, problems: [Text]) {
  if not @text.is_empty() and not problems.is_empty() { @text.add("\n") }
  @add_list("Problems", problems)
}

fn notice_line(notice: Notice) -> Text { "#{notice.number} {notice.path}" }

fn arrival_line(partner: StationName, arrival: Arrival) -> Text {
  remark = match arrival.placement {
    :fresh => ""
    :replacing(_, _) => " (updated; the old one is in earlier_versions)"
    :already_here => " (the same as yours)"
    :outdated(_) => " (older than yours, so it's in earlier_versions)"
    :beside(path) => " (YOU BOTH CHANGED IT: yours is untouched, and theirs is {partner}/{path})"
  }

  "#{arrival.parcel.number} {arrival.parcel.path}{remark}"
}
