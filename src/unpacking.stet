// Takes parcels out of the bag, in steps that are safe to cut off anywhere:
//
// 1. Copy the parcel's bytes to the station's own disk, and check them.
// 2. Save in the ledger where that copy is to go.
// 3. Rename it to there.
// 4. Save in the ledger that it has arrived.
//
// Between 2 and 4, the copy is missing just if the rename has happened. So a later run can tell
// whether the file arrived, even if the user has edited, moved or deleted it since. An update has
// more states, which moving.stet lists.
import io
import ./bag { Bag, Pocket }
import ./contents
import ./ledger { Arrival, History, Ledger, Parcel }
import ./link { Link }
import ./moving
import ./placing
import ./room { Reserve }
import ./versions { Id }

// A parcel, and its path in the bag.
type Waiting { path: Text, parcel: Parcel }

pub fn take_receipt(edit link: Link, carried: Bag, pocket: Pocket, edit problems: List<Text>) {
  claim before Bag.remove(_, path) { pocket.holds(path) }

  state = carried.read_receipt(pocket) catch e {
    problems.push("Couldn't read the receipt from {pocket.from}: {e.unquoted()}.")
    return
  }

  match state {
    :absent => {}
    :sound(receipt, stamp) => {
      link.change((edit ledger) => ledger.accept(receipt))

      // An older program may write the very same receipt again, so only a gap can show its visit.
      if stamp is none { carried.discard(pocket.receipt_file(), edit problems) }
    }
    :damaged => {
      problems.push(
        "Threw away a damaged receipt from {pocket.from}. The next will make up for it."
      )
      carried.discard(pocket.receipt_file(), edit problems)
    }
  }
}

// Takes in the parcels in `pocket`, and returns how many of them had arrived before.
pub fn take_parcels(
  edit link: Link,
  carried: Bag,
  pocket: Pocket,
  edit problems: List<Text>,
) -> Int {
  // It takes nothing out of any other pocket.
  claim before Bag.remove(_, path) { pocket.holds(path) }
  claim before Bag.open_parcel(_, opened, _) { opened == pocket }

  var waiting = read_labels(carried, pocket, edit problems), repeats = 0

  // With the newest first, a file that was changed several times is only replaced once.
  waiting.sort_by(item => item.parcel.number)
  waiting.reverse()

  // Where a version goes depends on the one before it, so a round has one parcel for each path.
  while not waiting.is_empty() {
    invariant every item in waiting { pocket.holds(item.path) }

    var round = Map<Text, Waiting>(), later = List<Waiting>()
    for item in take waiting {
      invariant every _, each in round { pocket.holds(each.path) }

      if link.ledger.saved.has(item.parcel.version.id) {
        repeats += 1
        carried.discard(item.path, edit problems)
      } else if round.has(item.parcel.path) {
        later.push(item)
      } else {
        round[copy item.parcel.path] = item
      }
    }

    unpack_round(edit link, carried, pocket, round.values().reversed(), edit problems)
    waiting = later
  }

  repeats
}

fn read_labels(carried: Bag, pocket: Pocket, edit problems: List<Text>) -> List<Waiting> {
  claim if succeeds {
    every item in result { pocket.holds(item.path) }
  }

  var waiting = List<Waiting>()
  for path in carried.parcel_files(pocket) {
    opened = carried.open_parcel(pocket, path) catch e {
      problems.push("Couldn't read a parcel from {pocket.from}: {e.unquoted()}.")
      continue
    }

    if opened is some(found) {
      waiting.push(Waiting { path, parcel: found.parcel })
    } else {
      problems.push(
        "Threw away a damaged parcel from {pocket.from}. If it's owed, it will come again."
      )
      carried.discard(path, edit problems)
    }
  }

  waiting
}

fn unpack_round(
  edit link: Link,
  carried: Bag,
  pocket: Pocket,
  round: [Waiting],
  edit problems: List<Text>,
) {
  history = link.ledger.history()
  var arrivals = List<Arrival>(), reserve = Reserve.new(link.home)
  for item in round {
    arrival = stage(link, history, carried, pocket, item, edit reserve) catch failure {
      problems.push(match failure {
        contents.Mismatch(_) => {
          carried.discard(item.path, edit problems)
          "Threw away {describe(link, item.parcel)}, which was damaged. It will come again."
        }
        placing.InUse(_) => in_use(link, item.parcel)
        io.Error(e) => not_unpacked(link, item.parcel, e)
      })

      continue
    }

    arrivals.push(arrival)
  }

  if arrivals.is_empty() { return }

  // allow(slow-guard): one pass over a round is nothing beside its writes
  link.change((edit ledger) => ledger.begin_unpacking(arrivals))
  finish(edit link, edit problems)
  for item in round {
    if link.ledger.saved.has(item.parcel.version.id) { carried.discard(item.path, edit problems) }
  }
}

// Step 1, and the decision for step 2.
fn stage(
  link: Link,
  history: History,
  carried: Bag,
  pocket: Pocket,
  item: Waiting,
  edit reserve: Reserve,
) -> Arrival {
  claim before contents.save_checked(_, copied, _, saved_as) {
    saved_as == link.incoming_file(item.parcel.version.id)
      and Reserve.admit(size: copied.size) returned _
  }

  opened = carried.open_parcel(pocket, item.path) else fail contents.Mismatch {}
  version = item.parcel.version
  reserve.admit(link, item.parcel.path, version.made_from.size, version.contents.size)
  contents.save_checked(
    opened.file,
    version.contents,
    link.home,
    link.incoming_file(version.id),
    at: opened.at,
  )
  Arrival { parcel: item.parcel, placement: placing.place(link, history, item.parcel) }
}

// Steps 3 and 4, whether this run took the first two or an earlier one did. A file that can't be
// moved is given up, and since it's never confirmed, it comes again.
pub fn finish(edit link: Link, edit problems: List<Text>) {
  // Only a file that has been put in place is counted as saved.
  claim before Ledger.end_unpacking(_, finished) {
    every id in finished {
      any moving.put_in_place(_, placed) returned _ { placed.parcel.version.id == id }
    }
  }

  if link.ledger.unpacking.is_empty() { return }
  var done = Set<Id>()
  for arrival in link.ledger.unpacking {
    id = arrival.parcel.version.id
    moving.put_in_place(link, arrival) catch failure {
      // If the rename happened after all, the plan has to stay for the next run to finish.
      if failure is io.Error(e) and moving.has_moved(link, arrival) { fail e }

      problems.push(match failure {
        contents.Mismatch(_) =>
          "Threw away {describe(link, arrival.parcel)}, which was damaged. It will come again."
        placing.InUse(_) => in_use(link, arrival.parcel)
        moving.SetAside(aside) => set_aside(link, arrival.parcel, aside.kept_as)
        io.Error(e) => not_unpacked(link, arrival.parcel, e)
      })

      continue
    }

    done.add(id)
  }

  link.change((edit ledger) => ledger.end_unpacking(done))
}

fn describe(link: Link, parcel: Parcel) -> Text {
  "#{parcel.number} {parcel.path} from {link.partner}"
}

fn in_use(link: Link, parcel: Parcel) -> Text {
  "Couldn't unpack {describe(link, parcel)}: your copy is being changed. Close it and visit again."
}

fn set_aside(link: Link, parcel: Parcel, kept_as: Str) -> Text {
  "Couldn't unpack {describe(link, parcel)}: your copy was changed. Look for lost edits in {kept_as}."
}

fn not_unpacked(link: Link, parcel: Parcel, cause: io.Error) -> Text {
  "Couldn't unpack {describe(link, parcel)}: {cause.unquoted()}."
}
