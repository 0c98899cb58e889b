// What a station knows about its trade with one partner. Nothing here touches a disk.
import bytes { Bytes }
import ./names { WorkPath }
import ./versions { Fingerprint, Id, Version }

// One version of one file. Each station numbers the parcels for each partner from 1.
pub data Parcel { number: Int, path: WorkPath, version: Version }

// Where an arriving parcel's file goes.
pub type Placement =
  | fresh  // At its own path, where there's nothing.
  // There, once the old file is among the earlier versions.
  | replacing(old_contents: Fingerprint, kept_as: WorkPath)
  | already_here                 // Nowhere, since its path has those bytes.
  | outdated(kept_as: WorkPath)  // Among the earlier versions.
  | beside(WorkPath)             // Under another name, since both sides changed the file.

pub data Arrival { parcel: Parcel, placement: Placement }

pub type Ledger {
  // The version that each shared file had when it was last queued or arrived.
  pub readonly files: Map<Text, Version> = Map(),
  // The parcels that the partner hasn't confirmed, oldest first.
  pub readonly queue: List<Parcel> = [],
  last_number: Int = 0,
  // The partner's parcels that are safely here.
  pub readonly saved: Set<Id> = Set(),
  // The arrivals that are being moved into place.
  pub readonly unpacking: List<Arrival> = [],
  // The arrivals that no report has told of yet.
  pub readonly arrived_news: List<Arrival> = [],
}

pub Ledger is Bytes { is_saved = true }

pub fn Ledger.new() -> Ledger { Ledger {} }

// Whether the file at `path` holds something other than its last known version.
pub fn Ledger.is_changed(self, path: Str, contents: Fingerprint) -> Bool {
  @files.get(path)?.contents != contents
}

// Queues a file's new contents. Its earlier versions stay queued too, until each is confirmed.
pub fn Ledger.enqueue(edit self, path: WorkPath, id: Id, contents: Fingerprint) {
  version = @files.get(path)?.edited(id, contents) else Version { id, contents }
  @last_number += 1
  @queue.push(Parcel { number: @last_number, path, version })
  @files[path] = version
}

pub fn Ledger.begin_unpacking(edit self, arrivals: [Arrival]) {
  require @unpacking.is_empty()
  require arrivals.all(arrival => not @saved.has(arrival.parcel.version.id))

  @unpacking = copy arrivals
}

// Records the arrivals that are `done`, and gives up the others.
pub fn Ledger.end_unpacking(edit self, done: Set<Id>) {
  for arrival in replace(edit @unpacking, []) {
    if not done.has(arrival.parcel.version.id) { continue }
    track(edit @files, arrival)
    @saved.add(arrival.parcel.version.id)
    @arrived_news.push(arrival)
  }
}

// Notes the version of a file that has arrived, so that it isn't taken for the user's own work.
fn track(edit files: Map<Text, Version>, arrival: Arrival) {
  Parcel { path, version, .. } = arrival.parcel
  match arrival.placement {
    :fresh | :replacing(_, _) => files[path] = version
    :already_here => files[path] = files.get(path)?.joined(version) else version
    :beside(other_path) => files[other_path] = version
    :outdated(_) => {}
  }
}

pub fn Ledger.has_news(self) -> Bool { not @arrived_news.is_empty() }
pub fn Ledger.forget_news(edit self) { @arrived_news.clear() }
