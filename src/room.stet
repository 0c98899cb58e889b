// The room that's left on a disk, and how much of a home's is kept for its records. If copies took
// that too, no ledger could be saved, and so no copy could ever be put to use or cleared away.
import io
import ./link { Link }
import ./station

// Stands in for the free space of a disk that doesn't say, which is filled until a write fails.
const unknown_space = 1 << 50

pub fn free_on(folder: io.Folder) -> Size {
  match Disk.free_space(folder.handle) {
    :ok(free) => min(free, unknown_space)
    :failed(:unsupported) => unknown_space
    :failed(reason) => fail folder.error("", reason)
  }
}

// For what can't be foreseen, such as the list of parcels that a partner says it owes.
const margin = 1 << 20

// The room to leave free while one batch of copies is made.
pub type Reserve { size: Int }

// A ledger or a profile is saved beside its old self, so there has to be room for the largest.
pub fn Reserve.new(home: io.Folder) -> Reserve {
  Reserve { size: margin + max(link.largest_ledger(home), station.profile_size(home)) }
}

// Sets room aside for the records of a version that has `past` others before it. Fails with `full`
// if a copy of `size` bytes would then cut into the reserve.
pub fn Reserve.admit(edit self, link: Link, path: Str, past: Size, size: Size) {
  needed = @size + room_for_records(path, past)
  if free_on(link.home) - size < needed { fail link.home.error(link.work_file(path), :full) }
  @size = needed
}

// A ledger names a parcel up to four times, and is on the disk twice while it's saved. An arrival
// may need a new folder too.
fn room_for_records(path: Str, past: Size) -> Int { 8 * (path.size + 20 * past + 100) + 4096 }
