// What a station knows about its trade with one partner. Nothing here touches a disk.
part history

import bytes { Bytes }
import ./names { WorkPath }
import ./versions { Fingerprint, Id, Version }

// One version of one file. Each station numbers the parcels for each partner from 1.
pub data Parcel { number: Int, path: WorkPath, version: Version }

// Enough about a parcel to name it in a report.
pub data Notice { id: Id, number: Int, path: WorkPath }

fn Parcel.notice(self) -> Notice { Notice { id: @version.id, number: @number, path: @path } }

// What a station tells its partner at every visit: all the parcels that it has ever saved from it,
// and all that it still owes. So any one receipt makes up for those that were lost before it.
pub data Receipt { saved: Set<Id>, owed: List<Notice> }

// Where an arriving parcel's file goes.
pub type Placement =
  | fresh  // At its own path, where there's nothing.
  // There, in exchange for the old file, which goes among the earlier versions.
  | replacing(old_contents: Fingerprint, kept_as: WorkPath)
  | already_here                 // Nowhere, since its path has those bytes.
  | outdated(kept_as: WorkPath)  // Among the earlier versions.
  | beside(WorkPath)             // Under another name, since both sides changed the file.

pub data Arrival { parcel: Parcel, placement: Placement }

// Where its bytes end up in the shared folder, if they do.
spec fn Arrival.work_path(self) -> Text? {
  match @placement {
    :fresh | :replacing(_, _) | :already_here => @parcel.path
    :beside(path) => path
    :outdated(_) => none
  }
}

pub type Ledger {
  // The version that each shared file had when it was last queued or arrived.
  pub readonly files: Map<Text, Version> = Map(),
  // The parcels that the partner hasn't confirmed, oldest first.
  pub readonly queue: List<Parcel> = [],
  last_number: Int = 0,
  // The parcels that have left the queue.
  pub readonly confirmed: Set<Id> = Set(),
  // The partner's parcels that are safely here.
  pub readonly saved: Set<Id> = Set(),
  // The arrivals that are being moved into place.
  pub readonly unpacking: List<Arrival> = [],
  // The parcels that the partner has said it owes, and that aren't here yet.
  pub readonly expected: Map<Id, Notice> = Map(),
  // What no report has told of yet.
  pub readonly arrived_news: List<Arrival> = [],
  pub readonly confirmed_news: List<Notice> = [],

  // The rest is for history.stet. It isn't a record of its own, since ledgers have to keep their
  // form.

  // The versions that were in a file when it was deleted.
  deleted: Set<Id> = Set(),
  // The versions that any arrival was made from. A file's own past isn't enough, since an arrival
  // may go elsewhere, and its place may be taken.
  superseded: Set<Id> = Set(),
  // The bytes of each version that was edited here. The partner may yet take its copy of one.
  edited: Map<Id, Fingerprint> = Map(),
  // The path that each conflicting copy was sent for, which its own name may not show.
  sent_for: Map<Id, WorkPath> = Map(),
}
  // Only a receipt takes work off the queue.
  claim every method except [accept] {
    every parcel in (old self).queue { @queue.has(parcel) }
  }

  // A parcel that has arrived is never forgotten, and only unpacking counts one as arrived.
  claim every method {
    every id in (old self).saved { @saved.has(id) }
  }
  claim every method except [end_unpacking] { @saved == (old self).saved }

  // Only a receipt or an arrival changes what's still to come.
  claim every method except [accept, end_unpacking] { identical(@expected, (old self).expected) }

  // A version that's out of date stays so.
  claim every method {
    every id in (old self).superseded { @superseded.has(id) }
  }

  // A file's version only changes when it's edited or something arrives.
  claim every method except [enqueue, end_unpacking] { identical(@files, (old self).files) }

pub Ledger is Bytes { is_saved = true }

pub fn Ledger.new() -> Ledger { Ledger {} }

// Queues a file's new contents. Its earlier versions stay queued too, until each is confirmed.
// `rivals` are the file's conflicting copies. If the user has taken one's bytes, that settles it.
pub fn Ledger.enqueue(edit self, path: WorkPath, id: Id, contents: Fingerprint, rivals: [Version]) {
  claim @queue.last() is some(parcel)
    and parcel.path == path
    and parcel.version.id == id
    and parcel.version.contents == contents
    and @files.get(path) == parcel.version

  // The new version has all of the file's past, with its deletion if it's put back, and that of
  // each rival with the same bytes, and no more. No other file's past changes.
  claim every past: Id {
    @files[path].made_from.has(past)
      == (((old @files).get(path) is some(was)
          and (was.includes(past) or (@deleted.has(was.id) and past == was.id.deletion_mark())))
        or any rival in rivals { rival.contents == contents and rival.includes(past) })
  }

  claim every other: Text {
    other == path or @files.get(other) == (old @files).get(other)
  }

  var version = @note_edit(path, id, contents)
  for rival in rivals {
    if rival.contents == contents { version = rival.joined(version) }
  }

  @last_number += 1
  @queue.push(Parcel { number: @last_number, path, version })
  @files[path] = version
}

pub fn Ledger.receipt(self) -> Receipt {
  // A receipt confirms what has been saved, and nothing else.
  claim result.saved == @saved

  Receipt { saved: @saved, owed: @queue.map(parcel => parcel.notice()) }
}

// Takes in the partner's receipt. An old one confirms less than a new one, but nothing wrongly.
pub fn Ledger.accept(edit self, receipt: Receipt) {
  // A parcel leaves the queue just if the receipt names it.
  claim every parcel in old @queue {
    @queue.has(parcel) == not receipt.saved.has(parcel.version.id)
  }

  // A receipt that tells of new work says all that's still to come. Any other may be an old one,
  // and changes nothing there.
  spec tells_of_more = any notice in receipt.owed {
    not (old @saved).has(notice.id) and not (old @expected).has(notice.id)
  }

  claim every id: Id {
    @expected.has(id)
      == if tells_of_more {
        not @saved.has(id) and any notice in receipt.owed { notice.id == id }
      } else {
        (old @expected).has(id)
      }
  }

  // Whatever the rule is, no work that this receipt owes goes unreported.
  claim every notice in receipt.owed { @saved.has(notice.id) or @expected.has(notice.id) }

  for parcel in @queue {
    if receipt.saved.has(parcel.version.id) {
      @confirmed.add(parcel.version.id)
      @confirmed_news.push(parcel.notice())
    }
  }

  @queue.retain(parcel => not receipt.saved.has(parcel.version.id))
  unsaved = receipt.owed.filter(notice => not @saved.has(notice.id))
  if unsaved.any(notice => not @expected.has(notice.id)) {
    @expected = Map.of(unsaved, notice => (notice.id, notice))
  }
}

pub fn Ledger.begin_unpacking(edit self, arrivals: [Arrival]) {
  require @unpacking.is_empty()
  require arrivals.all(arrival => not @saved.has(arrival.parcel.version.id))
  claim @unpacking == arrivals

  @unpacking = copy arrivals
}

// Records the arrivals that are `done`, and gives up the others.
pub fn Ledger.end_unpacking(edit self, done: Set<Id>) {
  claim every id in @saved { (old @saved).has(id) or done.has(id) }
  claim every arrival in old @unpacking {
    if done.has(arrival.parcel.version.id) { @saved.has(arrival.parcel.version.id) }
  }

  // Wherever an arrival went, all that it was made from is out of date, and nothing else is.
  claim every past: Id {
    @superseded.has(past)
      == ((old @superseded).has(past) or any arrival in old @unpacking {
        done.has(arrival.parcel.version.id) and arrival.parcel.version.made_from.has(past)
      })
  }

  // A file takes the version that arrived there, joined with its own if their bytes are the same.
  claim every path: Text {
    @files.get(path) == version_after((old @files).get(path), path, old @unpacking, done)
  }

  for at, arrival in replace(edit @unpacking, []) {
    invariant every path: Text {
      @files.get(path) == version_after((old @files).get(path), path, (old @unpacking)[..at], done)
    }

    if not done.has(arrival.parcel.version.id) { continue }
    track(edit @files, arrival)
    @saved.add(arrival.parcel.version.id)
    @note_arrival(arrival)
    _ = @expected.swap_remove(arrival.parcel.version.id)
    @arrived_news.push(arrival)
  }
}

// What's known of the file at `path` once those of `arrivals` that are `done` have been put in
// place.
spec fn version_after(known: Version?, path: Str, arrivals: [Arrival], done: Set<Id>) -> Version? {
  last = arrivals.last() else return known
  before = version_after(known, path, arrivals[..arrivals.size - 1], done)
  arrived = last.parcel.version
  if not done.has(arrived.id) or last.work_path() != path { return before }
  if last.placement is :already_here and before is some(mine) {
    mine.joined(arrived)
  } else {
    arrived
  }
}

// Notes the version of a file that has arrived, so that it isn't taken for the user's own work.
fn track(edit files: Map<Text, Version>, arrival: Arrival) {
  // Only a version that takes a file's place can make it lose any of its past.
  claim every path, was in old files {
    if arrival.placement is :already_here or arrival.work_path() != path {
      every past: Id { not was.includes(past) or files[path].includes(past) }
    }
  }

  Parcel { path, version, .. } = arrival.parcel
  match arrival.placement {
    :fresh | :replacing(_, _) => files[path] = version
    :already_here => files[path] = files.get(path)?.joined(version) else version
    :beside(other_path) => files[other_path] = version
    :outdated(_) => {}
  }
}

pub fn Ledger.has_news(self) -> Bool {
  not @arrived_news.is_empty() or not @confirmed_news.is_empty()
}

pub fn Ledger.forget_news(edit self) {
  @arrived_news.clear()
  @confirmed_news.clear()
}
