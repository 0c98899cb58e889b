// Moves an arrival's checked copy to where the ledger says. This is the only code that changes the
// user's files, and it never renames one over another.
import io
import ./contents
import ./ledger { Arrival }
import ./link { Link }
import ./placing { InUse }
import ./timeless { is_same_file }
import ./versions { Fingerprint }

// When this returns, the arrival is durable and its incoming copy is gone. It may be called again
// after any interruption.
pub fn put_in_place(link: Link, arrival: Arrival) {
  // It writes over nothing, and only removes the incoming copy or a file's second name.
  claim never uses files except [
    files.read,
    io.Folder.rename_new,
    io.Folder.make_folders,
    io.Folder.sync,
    io.Folder.remove,
    io.Folder.is_open_for_writing,
  ]
  claim before io.Folder.remove(_, removed, _) {
    removed == link.incoming_file(arrival.parcel.version.id)
      or last is_same_file(_, removed, _) returned true
  }

  // Nothing is renamed until the incoming copy has been found to hold the parcel's very bytes.
  claim before io.Folder.rename_new(_, _, _, _, _) {
    holds(
      _,
      link.incoming_file(arrival.parcel.version.id),
      arrival.parcel.version.contents,
    ) returned true
  }

  // An arrival that needs no move only counts if the user's own file still has its bytes, durably.
  spec own_copy = link.work_file(arrival.parcel.path)
  claim before io.Folder.remove(_, _, _) {
    last is_same_file(_, _, _) returned true
      or (holds(_, own_copy, arrival.parcel.version.contents) returned true
        and is_durable(own_copy))
  }

  // It only succeeds if it has renamed the incoming copy to its place, dropped it, or found it
  // gone.
  spec checked_copy = link.incoming_file(arrival.parcel.version.id)
  claim if succeeds {
    io.Folder.rename_new(_, checked_copy, link.destination(arrival)) returned _
      or io.Folder.remove(_, checked_copy) returned _
      or io.Folder.exists(_, checked_copy) returned false
  }

  home = link.home
  expected = arrival.parcel.version.contents
  incoming = link.incoming_file(arrival.parcel.version.id)
  target = link.destination(arrival)
  if is_same_file(home, incoming, target) {
    drop_old_name(home, incoming, target)
  } else if home.exists(incoming) {
    if not holds(home, incoming, expected) { fail contents.Mismatch {} }
    match arrival.placement {
      :fresh | :outdated(_) | :beside(_) => move(home, incoming, target)
      :replacing(old_contents, kept_as) =>
        replace_file(home, incoming, target, old_contents, link.earlier_file(kept_as))
      :already_here => {
        if not holds(home, target, expected) { fail InUse {} }
        make_durable(home, target)
        home.remove(incoming)
      }
    }
  }

  // The run that moved it may have been killed before it synced.
  for at, byte in target.bytes {
    if byte != '/' { continue }
    if timeless.kind_at(home, target[..at]) != :folder { break }  // The user has removed it since.
    home.sync(target[..at])
  }

  home.sync(parent(incoming))
}

// Whether a file has been synced, and so has each folder on the way to it.
spec fn is_durable(path: Str) -> Bool {
  io.Folder.sync(_, path) returned _
    and every at in 0..path.size { path[at] != '/' or io.Folder.sync(_, path[..at]) returned _ }
}

// The program that made a user's file may have synced neither its bytes nor its name.
fn make_durable(home: io.Folder, path: Str) {
  claim if succeeds { is_durable(path) }

  home.sync(path)
  for at, byte in path.bytes {
    if byte == '/' { home.sync(path[..at]) }
  }
}

// Whether the user can have seen the file, even though `put_in_place` failed.
pub fn has_moved(link: Link, arrival: Arrival) -> Bool {
  // A file that has both names has moved too.
  claim if succeeds and not result {
    io.Folder.exists(_, link.incoming_file(arrival.parcel.version.id)) returned true
      and (is_same_file(_, _, link.destination(arrival)) returned false
        or timeless.has_one_name(_, link.incoming_file(arrival.parcel.version.id)) returned true)
  }

  incoming = link.incoming_file(arrival.parcel.version.id)
  if not link.home.exists(incoming) { return true }
  is_same_file(link.home, incoming, link.destination(arrival)) catch e {
    // Whatever stopped the move may stop this look too, and for good.
    if not timeless.has_one_name(link.home, incoming) { fail e }
    false
  }
}

// An arrival that's given up may bring back the file that it had moved aside, since that was
// edited.
pub type Prospect = arrives | given_up | brings_back(kept_as: Text)

// What `put_in_place` would do with an arrival that hasn't moved yet. This only reads.
pub fn foresee(link: Link, arrival: Arrival) -> Prospect {
  home = link.home
  version = arrival.parcel.version
  target = link.destination(arrival)
  if not holds(home, link.incoming_file(version.id), version.contents) { return :given_up }
  found = placing.look(home, target)
  arrives = match arrival.placement {
    :fresh | :outdated(_) | :beside(_) => found is :nothing
    :already_here => found == :file(version.contents)
    :replacing(old_contents, path) => {
      kept_as = link.earlier_file(path)
      kept = placing.look(home, kept_as)
      if found is :nothing and kept is :file(now) and now != old_contents {
        return :brings_back(kept_as)
      }

      found is :nothing
        or (found == :file(old_contents)
          and (kept is :nothing or is_same_file(home, target, kept_as))
          and home.is_open_for_writing(target) != true)
    }
  }

  if arrives { :arrives } else { :given_up }
}

// If this fails, it tries to put the old file back.
fn replace_file(
  home: io.Folder,
  incoming: Str,
  target: Str,
  old_contents: Fingerprint,
  kept_as: Str,
) {
  {
    if home.exists(target) and (not home.exists(kept_as) or is_same_file(home, target, kept_as)) {
      if home.is_open_for_writing(target) == true { fail InUse {} }
      move(home, target, kept_as)
    }

    // The old file is checked after its move, so that no edit can slip in between the two.
    if home.exists(kept_as) and not holds(home, kept_as, old_contents) { fail InUse {} }
    move(home, incoming, target)
  } catch failure {
    if home.exists(kept_as) and not home.exists(target) { move(home, kept_as, target) }
    fail failure
  }
}

// Fails with `exists` if `to` is taken.
fn move(home: io.Folder, from: Str, to: Str) {
  if is_same_file(home, from, to) {
    drop_old_name(home, from, to)
  } else {
    // One at a time, since a killed run may have left any of them unsynced.
    for at, byte in to.bytes {
      if byte == '/' { home.make_folders(to[..at]) }
    }

    home.rename_new(from, to)
  }
}

// On some disks, a move that's cut off leaves the file with both names.
fn drop_old_name(home: io.Folder, from: Str, to: Str) {
  // The new name has to be durable first, or a power cut could leave the file with neither.
  claim before io.Folder.remove(_, _, _) { io.Folder.sync(_, parent(to)) returned _ }

  home.sync(parent(to))
  home.remove(from)
}

fn holds(home: io.Folder, path: Str, expected: Fingerprint) -> Bool {
  claim if succeeds {
    last placing.look(_, path) returned found and result == (found == :file(expected))
  }

  placing.look(home, path) == :file(expected)
}

fn parent(path: Str) -> Str { path.cut_last('/').0 }
