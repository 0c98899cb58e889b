// One stop on the courier's route.
import io
import ./link
import ./queueing
import ./report { Report }
import ./station { Station }

// Prints the report, and returns whether there were no problems.
pub fn visit(here: Station) -> Bool {
  var report = Report {}, problems = List<Text>()
  for partner in here.profile.partners {
    {
      var trade = link.open(here.home, partner)
      trade.sweep()
      queueing.queue_changes(edit trade, edit problems)
      report.add_partner(here.profile.name, partner, trade.ledger)
    } catch e {
      problems.push("Couldn't trade with {partner}: {e}.")
    }
  }

  report.add_problems(problems)
  io.write_stdout(report.text)
  problems.is_empty()
}
