// One stop on the courier's route.
import io
import ./bag { Bag }
import ./link { Link }
import ./packing
import ./queueing
import ./report { Report }
import ./station { Station }

// Prints the report, and returns whether there were no problems. Trouble with one partner or one
// file doesn't hold up the rest.
pub fn visit(here: Station, carried: Bag) -> Bool {
  var links = List<Link>(), problems = List<Text>()
  for partner in here.profile.partners {
    var trade = link.open(here.home, partner) catch e {
      problems.push("Couldn't trade with {partner}: {e}.")
      continue
    }

    queueing.queue_changes(edit trade, edit problems) catch e {
      problems.push("Couldn't queue work for {partner}: {e.unquoted()}.")
    }

    links.push(trade)
  }

  packed = packing.pack(carried, here.profile.name, links, edit problems)

  var report = Report {}
  for trade in links {
    report.add_partner(here.profile.name, trade.partner, trade.ledger, packed)
  }

  report.add_problems(problems)
  io.write_stdout(report.text)
  problems.is_empty()
}
