// Moves an arrival's checked copy to where the ledger says. This is the only code that changes the
// user's files, and it never renames one over another.
//
// An update swaps the copy with the user's file in one step, so that the file is never missing.
// Until it moves on to the earlier versions, the user's old file then has the copy's name.
import io
import ./contents
import ./ledger { Arrival }
import ./link { Link }
import ./names { folders_above }
import ./placing { InUse }
import ./timeless { is_same_file }
import ./versions { Fingerprint }

// An update was given up, and what may be an edit of the file couldn't be brought back to its
// place.
pub data SetAside { kept_as: Text }

// When this returns, the arrival is durable and its incoming copy is gone. It may be called again
// after any interruption.
pub fn put_in_place(link: Link, arrival: Arrival) {
  // It writes over nothing, and only removes the incoming copy or a file's second name.
  claim never uses files except [
    files.read,
    io.Folder.rename_new,
    io.Folder.swap,
    io.Folder.make_folders,
    io.Folder.sync,
    io.Folder.remove,
    io.Folder.is_open_for_writing,
  ]
  claim before io.Folder.remove(_, removed, _) {
    removed == link.incoming_file(arrival.parcel.version.id)
      or last is_same_file(_, removed, _) returned true
  }

  // Nothing is renamed or swapped until the incoming copy has been found to hold the parcel's very
  // bytes, except to finish an earlier run's swap or to undo it.
  spec checked_copy = link.incoming_file(arrival.parcel.version.id)
  claim before io.Folder.rename_new(_, from, to, _, _) {
    holds(_, checked_copy, arrival.parcel.version.contents) returned true
      or (Update.is_swapped(_) returned true
        and from == checked_copy
        and arrival.placement is :replacing(_, kept_as)
        and to == link.earlier_file(kept_as))
  }

  claim before io.Folder.swap(_, _, _, _) {
    holds(_, checked_copy, arrival.parcel.version.contents) returned true
      or (Update.is_swapped(_) returned true
        and holds(_, link.destination(arrival), arrival.parcel.version.contents) returned true)
  }

  // An arrival that needs no move only counts if the user's own file still has its bytes, durably.
  spec own_copy = link.work_file(arrival.parcel.path)
  claim before io.Folder.remove(_, _, _) {
    last is_same_file(_, _, _) returned true
      or (holds(_, own_copy, arrival.parcel.version.contents) returned true
        and is_durable(own_copy))
  }

  // It only succeeds if it has renamed the incoming copy to its place, dropped it, or found it
  // gone, or found the file that it replaces under its name.
  claim if succeeds {
    io.Folder.rename_new(_, checked_copy, link.destination(arrival)) returned _
      or (arrival.placement is :replacing(old_contents, _)
        and holds(_, checked_copy, old_contents) returned true)
      or io.Folder.remove(_, checked_copy) returned _
      or io.Folder.exists(_, checked_copy) returned false
  }

  home = link.home
  expected = arrival.parcel.version.contents
  incoming = link.incoming_file(arrival.parcel.version.id)
  target = link.destination(arrival)
  is_sound = holds(home, incoming, expected)
  if not is_sound and Update.of(link, arrival) is some(update) and update.is_swapped() {
    update.finish_swap()
  } else if is_same_file(home, incoming, target) {
    drop_old_name(home, incoming, target)
  } else if home.exists(incoming) {
    if not is_sound { fail contents.Mismatch {} }
    match arrival.placement {
      :fresh | :outdated(_) | :beside(_) => move(home, incoming, target)
      :replacing(_, _) => (Update.of(link, arrival) else panic("it replaces a file")).replace_file()
      :already_here => {
        if not holds(home, target, expected) { fail InUse {} }
        make_durable(home, target)
        home.remove(incoming)
      }
    }
  }

  sync_folders_above(home, target)
  if arrival.placement is :replacing(_, kept_as) {
    sync_folders_above(home, link.earlier_file(kept_as))
  }

  home.sync(parent(incoming))
}

// The run that moved a file there may have been killed before it synced.
fn sync_folders_above(home: io.Folder, path: Str) {
  for folder in folders_above(path) {
    if timeless.kind_at(home, folder) != :folder { break }  // The user has removed it since.
    home.sync(folder)
  }
}

// Whether a file has been synced, and so has each folder on the way to it.
spec fn is_durable(path: Str) -> Bool {
  io.Folder.sync(_, path) returned _
    and every at in 0..path.size { path[at] != '/' or io.Folder.sync(_, path[..at]) returned _ }
}

// The program that made a user's file may have synced neither its bytes nor its name.
fn make_durable(home: io.Folder, path: Str) {
  claim if succeeds { is_durable(path) }

  home.sync(path)
  for folder in folders_above(path) { home.sync(folder) }
}

// Whether the user can have seen the file, even though `put_in_place` failed.
pub fn has_moved(link: Link, arrival: Arrival) -> Bool {
  // A file that has both names has moved too.
  claim if succeeds and not result {
    io.Folder.exists(_, link.incoming_file(arrival.parcel.version.id)) returned true
      and (is_same_file(_, _, link.destination(arrival)) returned false
        or timeless.has_one_name(_, link.incoming_file(arrival.parcel.version.id)) returned true)
  }

  incoming = link.incoming_file(arrival.parcel.version.id)
  if not link.home.exists(incoming) { return true }
  is_same_file(link.home, incoming, link.destination(arrival)) catch e {
    // Whatever stopped the move may stop this look too, and for good.
    if not timeless.has_one_name(link.home, incoming) { fail e }
    false
  }
}

// Whether the user's file may be under the name of this arrival's copy.
pub fn is_swapped(link: Link, arrival: Arrival) -> Bool {
  update = Update.of(link, arrival) else return false
  is_sound = holds(link.home, update.incoming, update.new_contents) catch _ { false }
  not is_sound and update.is_swapped()
}

pub type Prospect =
  | arrives
  | stays_swapped  // It's in its place already.
  | given_up
  | brings_back(aside_at: Text)  // It's given up, since the file that it moved aside was edited.

// What `put_in_place` would do with an arrival whose copy's name is still there. This only reads.
pub fn foresee(link: Link, arrival: Arrival) -> Prospect {
  home = link.home
  version = arrival.parcel.version
  incoming = link.incoming_file(version.id)
  target = link.destination(arrival)
  if not holds(home, incoming, version.contents) {
    update = Update.of(link, arrival) else return :given_up
    if not update.is_swapped() { return :given_up }
    if is_untouched(home, incoming, update.old_contents) { return :stays_swapped }
    return if is_untouched(home, target, version.contents) {
      :brings_back(incoming)
    } else {
      :given_up
    }
  }

  found = placing.look(home, target)
  arrives = match arrival.placement {
    :fresh | :outdated(_) | :beside(_) => found is :nothing
    :already_here => found == :file(version.contents)
    :replacing(old_contents, path) => {
      kept_as = link.earlier_file(path)
      kept = placing.look(home, kept_as)
      if found is :nothing and kept is :file(now) and now != old_contents {
        return :brings_back(kept_as)
      }

      found is :nothing
        or (found == :file(old_contents)
          and (kept is :nothing or is_same_file(home, target, kept_as))
          and home.is_open_for_writing(target) != true)
    }
  }

  if arrives { :arrives } else { :given_up }
}

// An arrival that replaces a file. Its paths are below the home.
type Update {
  home: read io.Folder,
  incoming: Text,
  target: Text,
  kept_as: Text,
  old_contents: Fingerprint,
  new_contents: Fingerprint,
}

fn Update.of(link: Link, arrival: Arrival) -> Update? {
  :replacing(old_contents, kept_as) = arrival.placement else return none
  Update {
    home: link.home,
    incoming: link.incoming_file(arrival.parcel.version.id),
    target: link.destination(arrival),
    kept_as: link.earlier_file(kept_as),
    old_contents,
    new_contents: arrival.parcel.version.contents,
  }
}

// If this fails, it tries to put the old file back.
fn Update.replace_file(self) {
  // The old file only leaves its place by itself if the disk has refused to swap it.
  claim before io.Folder.rename_new(_, from, _, _, _) {
    from == @incoming
      or from == @kept_as
      or last io.Folder.swap(_, @incoming, @target) returned false
  }

  claim if succeeds {
    holds(_, @incoming, @old_contents) returned true
      or io.Folder.rename_new(_, @incoming, @target) returned _
      or io.Folder.remove(_, @incoming) returned _
  }

  Update { home, incoming, target, kept_as, old_contents, .. } = self
  is_in_place =
    home.exists(target) and (not home.exists(kept_as) or is_same_file(home, target, kept_as))
  if is_in_place {
    make_folders_above(home, kept_as)
    if not is_untouched(home, target, old_contents) { fail InUse {} }

    // A durable swap would sync first, which gives an edit far longer to slip in.
    has_swapped = home.swap(incoming, target, durable: false) catch io.Error { reason: :busy, .. } {
      fail InUse {}
    }

    if has_swapped { return @finish_swap() }
  }

  // A disk that can't swap takes two moves, and the file is missing between them.
  {
    if is_in_place {
      if home.is_open_for_writing(target) == true { fail InUse {} }
      move(home, target, kept_as)
    }

    // The old file is checked after its move, so that no edit can slip in between the two.
    if home.exists(kept_as) and not holds(home, kept_as, old_contents) { fail InUse {} }
    move(home, incoming, target)
  } catch failure {
    if home.exists(kept_as) and not home.exists(target) { move(home, kept_as, target) }
    fail failure
  }
}

// Given that `incoming` doesn't hold the new version, whether it may be the user's file. Other
// bytes there are either a decayed copy, or an edit that was made just before the swap. So they're
// taken for the user's unless the old file is still in its place.
fn Update.is_swapped(self) -> Bool {
  if not @home.exists(@incoming) { return false }
  is_old_file = holds(@home, @incoming, @old_contents) catch _ { false }
  if is_old_file { return true }
  :file(found) = placing.look(@home, @target) else return true
  found != @old_contents and not is_same_file(@home, @incoming, @target)
}

// Moves the old file on to the earlier versions. If that fails, it tries to put the old file back.
fn Update.finish_swap(self) {
  // An update only stands if the file that it swapped out was still the old version.
  claim if succeeds { holds(_, @incoming, @old_contents) returned true }

  {
    // The old file is checked again after the swap, so that no edit can slip in between the two.
    if not is_untouched(@home, @incoming, @old_contents) { fail InUse {} }
    sync_folders_above(@home, @target)
    move(@home, @incoming, @kept_as)
  } catch failure {
    if not @home.exists(@incoming) or @swap_back() or failure is not InUse(_) { fail failure }
    move(@home, @incoming, @kept_as)
    fail SetAside { kept_as: @kept_as }
  }
}

// Returns false, and leaves the two swapped, if someone has begun to work on the new version.
fn Update.swap_back(self) -> Bool {
  if not is_untouched(@home, @target, @new_contents) { return false }
  if not @home.swap(@incoming, @target) { return false }
  is_untouched(@home, @incoming, @new_contents) or not @home.swap(@incoming, @target)
}

// Fails with `exists` if `to` is taken.
fn move(home: io.Folder, from: Str, to: Str) {
  if is_same_file(home, from, to) {
    drop_old_name(home, from, to)
  } else {
    make_folders_above(home, to)
    home.rename_new(from, to)
  }
}

// One at a time, since a killed run may have left any of them unsynced.
fn make_folders_above(home: io.Folder, path: Str) {
  for folder in folders_above(path) { home.make_folders(folder) }
}

// On some disks, a move that's cut off leaves the file with both names.
fn drop_old_name(home: io.Folder, from: Str, to: Str) {
  // The new name has to be durable first, or a power cut could leave the file with neither.
  claim before io.Folder.remove(_, _, _) { io.Folder.sync(_, parent(to)) returned _ }

  home.sync(parent(to))
  home.remove(from)
}

fn holds(home: io.Folder, path: Str, expected: Fingerprint) -> Bool {
  claim if succeeds {
    last placing.look(_, path) returned found and result == (found == :file(expected))
  }

  placing.look(home, path) == :file(expected)
}

// It asks first, so that a writer that it misses has changed the bytes by the time they're read.
// The size comes last, since a read doesn't see what's appended after it began.
fn is_untouched(home: io.Folder, path: Str, expected: Fingerprint) -> Bool {
  home.is_open_for_writing(path) != true
    and holds(home, path, expected)
    and home.open(path).size() == expected.size
}

fn parent(path: Str) -> Str { path.cut_last('/').0 }
