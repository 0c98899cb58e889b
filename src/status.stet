// Says who is waiting. It only reads, since a version that it queued would be delivered, even if
// the file had changed again by the next visit.
import io
import ./link { Link }
import ./queueing
import ./report { Report, Tally }
import ./station { Station }

// Prints the status, and returns whether there were no problems.
pub fn status(here: Station) -> Bool {
  var report = Report {}, problems = List<Text>()
  for partner in here.profile.partners {
    trade = link.open_to_read(here.home, partner) catch e {
      problems.push("Couldn't trade with {partner}: {e}.")
      continue
    }

    var tally = Tally {
      owed_sizes: trade.ledger.queue.map(parcel => parcel.version.contents.size),
      to_come: trade.ledger.expected.size,
    }

    look_ahead(trade, edit tally, edit problems) catch e {
      problems.push("Couldn't finish trading with {partner}: {e.unquoted()}.")
    }

    report.add_tally(partner, tally)
  }

  report.add_problems(problems)
  io.write_stdout(report.text)
  problems.is_empty()
}

// Counts in what a visit to an empty folder would do.
fn look_ahead(trade: Link, edit tally: Tally, edit problems: List<Text>) {
  tally.owed_sizes.append(queueing.sizes_of_changes(trade, edit problems))
}
