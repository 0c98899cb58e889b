// What a station knows about its trade with one partner. Nothing here touches a disk.
import bytes { Bytes }
import ./names { WorkPath }
import ./versions { Fingerprint, Id, Version }

// One version of one file. Each station numbers the parcels for each partner from 1.
pub data Parcel { number: Int, path: WorkPath, version: Version }

// Where an arriving parcel's file goes.
pub type Placement =
  | fresh  // At its own path, where there's nothing.
  // There, once the old file is among the earlier versions.
  | replacing(old_contents: Fingerprint, kept_as: WorkPath)
  | already_here                 // Nowhere, since its path has those bytes.
  | outdated(kept_as: WorkPath)  // Among the earlier versions.
  | beside(WorkPath)             // Under another name, since both sides changed the file.

pub type Ledger {
  // The version that each shared file had when it was last queued or arrived.
  pub readonly files: Map<Text, Version> = Map(),
  // The parcels that the partner hasn't confirmed, oldest first.
  pub readonly queue: List<Parcel> = [],
  last_number: Int = 0,
}

pub Ledger is Bytes { is_saved = true }

pub fn Ledger.new() -> Ledger { Ledger {} }

// Whether the file at `path` holds something other than its last known version.
pub fn Ledger.is_changed(self, path: Str, contents: Fingerprint) -> Bool {
  @files.get(path)?.contents != contents
}

// Queues a file's new contents. Its earlier versions stay queued too, until each is confirmed.
pub fn Ledger.enqueue(edit self, path: WorkPath, id: Id, contents: Fingerprint) {
  version = @files.get(path)?.edited(id, contents) else Version { id, contents }
  @last_number += 1
  @queue.push(Parcel { number: @last_number, path, version })
  @files[path] = version
}
