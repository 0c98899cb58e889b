// Says who is waiting. It only reads, since a version that it queued would be delivered, even if
// the file had changed again by the next visit.
import io
import ./link { Link }
import ./moving
import ./names
import ./queueing { Unrecorded }
import ./report { Report, Tally }
import ./station { Station }

// Prints the status, and returns whether there were no problems.
pub fn status(here: Station) -> Bool {
  var report = Report {}, problems = List<Text>()
  for partner in here.profile.partners {
    link = Link.open_to_read(here.home, partner) catch e {
      problems.push("Couldn't trade with {partner}: {e}.")
      continue
    }

    var tally = Tally {
      owed_sizes: link.ledger.queue.map(parcel => parcel.version.contents.size),
      to_come: link.ledger.expected.size,
    }

    look_ahead(link, edit tally, edit problems) catch e {
      problems.push("Couldn't finish trading with {partner}: {e.unquoted()}.")
    }

    report.add_tally(partner, tally)
  }

  report.add_problems(problems)
  io.write_stdout(report.text)
  problems.is_empty()
}

// Counts in what a visit to an empty folder would do. It would first finish any unpacking that was
// cut off, so that an arrival isn't taken for the user's own work.
fn look_ahead(link: Link, edit tally: Tally, edit problems: List<Text>) {
  var unrecorded = Unrecorded {}, taken = TakenPaths {}
  for arrival in link.ledger.unpacking {
    target = link.destination(arrival)
    match moving.foresee(link, arrival) {
      :has_arrived => unrecorded.arrived[target] = arrival.parcel.version.contents
      :arrives => if not taken.try_add(target) { continue }
      :given_up => continue
      :brings_back(aside_at) => {
        unrecorded.arrived[target] = arrival.parcel.version.contents
        unrecorded.moved_aside[target] = aside_at
        continue
      }
    }

    if link.ledger.expected.has(arrival.parcel.version.id) { tally.to_come -= 1 }
  }

  tally.owed_sizes.append(queueing.sizes_of_changes(link, unrecorded, edit problems))
}

// What the arrivals so far would make. A partner may have sent both `math` and `math/sums`.
type TakenPaths { files: Set<Text> = Set(), folders: Set<Text> = Set() }

// Returns false if something would be in the file's way.
fn TakenPaths.try_add(edit self, file: Str) -> Bool {
  above = names.folders_above(file)
  if @files.has(file) or @folders.has(file) or above.any(folder => @files.has(folder)) {
    return false
  }

  @files.add(file)
  for folder in above { @folders.add(folder) }
  true
}
