// Moves an arrival's checked copy to where the ledger says. This is the only code that changes the
// user's files, and it never renames one over another.
//
// An update swaps the copy with the user's file in one step, so that the file is never missing, and
// then moves the old file on to the earlier versions. A disk that can't swap takes two moves.
import io
import ./contents
import ./ledger { Arrival }
import ./link { Link }
import ./names { folders_above }
import ./placing { Found, InUse }
import ./timeless { is_same_file }
import ./versions { Fingerprint }

// An update was given up, and what may be an edit of the file couldn't be brought back to its
// place.
pub data SetAside { kept_as: Text }

// All that a run can find, wherever an earlier one was cut off. An arrival takes one of these ways:
//
//     one that replaces no file:           waiting -> moved
//     an update:                           ready -> swapped -> moved
//     an update, if the disk can't swap:   ready -> half_moved -> moved
type State =
  | waiting             // The copy is sound, and hasn't moved.
  | ready(Update)       // The same, and the file that it replaces is in its place.
  | half_moved(Update)  // The same, but that file has been moved aside, or else deleted.
  | swapped(Update)     // The copy has taken its place, and the user's file has the copy's name.
  | has_both_names      // On some disks, a move that's cut off leaves the copy's name too.
  | moved               // The copy's name is gone.
  | decayed             // The copy hasn't moved, and has lost the parcel's bytes.
  | blocked(io.Error)   // The copy's name is still there, and its place can't be looked at.

// The part of the state that shows even if no file can be read. It takes whatever has the copy's
// name for a sound copy.
fn state_by_names(link: Link, arrival: Arrival) -> State {
  incoming = link.incoming_file(arrival.parcel.version.id)
  if not link.home.exists(incoming) { return :moved }
  has_both_names = is_same_file(link.home, incoming, link.destination(arrival)) catch e {
    return :blocked(e)
  }

  if has_both_names { :has_both_names } else { :waiting }
}

// Works out the rest of the state, by reading the files.
fn whole_state(link: Link, arrival: Arrival, by_names: State) -> State {
  if by_names is :moved { return :moved }
  is_sound = has_sound_copy(link, arrival)
  if not is_sound and Update.of(link, arrival) is some(update) and update.is_swapped() {
    return :swapped(update)
  }

  if by_names is not :waiting { return by_names }
  if not is_sound { return :decayed }
  update = Update.of(link, arrival) else return :waiting
  if update.is_old_file_in_place() { :ready(update) } else { :half_moved(update) }
}

// Whether the names show that the copy has reached its place. Fails if they can't tell.
fn is_in_its_place(link: Link, arrival: Arrival, by_names: State) -> Bool {
  // Whatever stopped the move may stop a look at its place too, and for good. But a copy that has
  // no second name can't be there.
  incoming = link.incoming_file(arrival.parcel.version.id)
  if by_names is :blocked(e) and not timeless.has_one_name(link.home, incoming) { fail e }
  by_names is :moved | :has_both_names
}

fn has_sound_copy(link: Link, arrival: Arrival) -> Bool {
  version = arrival.parcel.version
  holds(link.home, link.incoming_file(version.id), version.contents)
}

// When this returns, the arrival is durable and its incoming copy is gone. It may be called again
// after any interruption.
pub fn put_in_place(link: Link, arrival: Arrival) {
  // It writes over nothing, and only removes the incoming copy or a file's second name.
  claim never uses files except [
    files.read,
    io.Folder.rename_new,
    io.Folder.swap,
    io.Folder.make_folders,
    io.Folder.sync,
    io.Folder.remove,
    io.Folder.is_open_for_writing,
  ]
  claim before io.Folder.remove(_, removed, _) {
    removed == link.incoming_file(arrival.parcel.version.id)
      or last is_same_file(_, removed, _) returned true
  }

  // Nothing is renamed or swapped until the incoming copy has been found to hold the parcel's very
  // bytes, except to finish an earlier run's swap or to undo it.
  spec checked_copy = link.incoming_file(arrival.parcel.version.id)
  claim before io.Folder.rename_new(_, from, to, _, _) {
    holds(_, checked_copy, arrival.parcel.version.contents) returned true
      or (Update.is_swapped(_) returned true
        and from == checked_copy
        and arrival.placement is :replacing(_, kept_as)
        and to == link.earlier_file(kept_as))
  }

  claim before io.Folder.swap(_, _, _, _) {
    holds(_, checked_copy, arrival.parcel.version.contents) returned true
      or (Update.is_swapped(_) returned true
        and holds(_, link.destination(arrival), arrival.parcel.version.contents) returned true)
  }

  // An arrival that needs no move only counts if the user's own file still has its bytes, durably.
  spec own_copy = link.work_file(arrival.parcel.path)
  claim before io.Folder.remove(_, _, _) {
    last is_same_file(_, _, _) returned true
      or (holds(_, own_copy, arrival.parcel.version.contents) returned true
        and is_durable(own_copy))
  }

  // It only succeeds if it has renamed the incoming copy to its place, dropped it, or found it
  // gone, or found the file that it replaces under its name.
  claim if succeeds {
    io.Folder.rename_new(_, checked_copy, link.destination(arrival)) returned _
      or (arrival.placement is :replacing(old_contents, _)
        and holds(_, checked_copy, old_contents) returned true)
      or io.Folder.remove(_, checked_copy) returned _
      or io.Folder.exists(_, checked_copy) returned false
  }

  home = link.home
  incoming = link.incoming_file(arrival.parcel.version.id)
  target = link.destination(arrival)
  match whole_state(link, arrival, state_by_names(link, arrival)) {
    :waiting if arrival.placement is :already_here => {
      if not holds(home, target, arrival.parcel.version.contents) { fail InUse {} }
      make_durable(home, target)
      home.remove(incoming)
    }
    :waiting => move(home, incoming, target)
    :ready(update) => update.replace_file()
    :half_moved(update) => update.finish_moves()
    :swapped(update) => update.finish_swap()
    :has_both_names => drop_old_name(home, incoming, target)
    :moved => {}
    :decayed => fail contents.Mismatch {}
    :blocked(e) => fail e
  }

  sync_folders_above(home, target)
  if arrival.placement is :replacing(_, kept_as) {
    sync_folders_above(home, link.earlier_file(kept_as))
  }

  home.sync(parent(incoming))
}

// Whether the user can have seen the file, even though `put_in_place` failed. That may have been
// for want of reading the copy, so this can't ask for the whole state.
pub fn has_moved(link: Link, arrival: Arrival) -> Bool {
  // A file that has both names has moved too.
  claim if succeeds and not result {
    io.Folder.exists(_, link.incoming_file(arrival.parcel.version.id)) returned true
      and (is_same_file(_, _, link.destination(arrival)) returned false
        or timeless.has_one_name(_, link.incoming_file(arrival.parcel.version.id)) returned true)
  }

  if Update.of(link, arrival) is some(update) {
    is_sound = has_sound_copy(link, arrival) catch _ { false }
    if not is_sound and update.is_swapped() { return true }
  }

  is_in_its_place(link, arrival, state_by_names(link, arrival))
}

pub type Prospect =
  | has_arrived
  | arrives
  | given_up
  | brings_back(aside_at: Text)  // It's given up, since the file that it moved aside was edited.

// What the next visit would make of an arrival. This only reads.
pub fn foresee(link: Link, arrival: Arrival) -> Prospect {
  by_names = state_by_names(link, arrival)
  if is_in_its_place(link, arrival, by_names) { return :has_arrived }

  // A visit gives up an arrival whose files can't be read.
  prospect_in(whole_state(link, arrival, by_names), link, arrival) catch io.Error(_) { :given_up }
}

// Each arm says how the same one in `put_in_place` would end.
fn prospect_in(state: State, link: Link, arrival: Arrival) -> Prospect {
  match state {
    :waiting => {
      needed: Found = if arrival.placement is :already_here {
        :file(arrival.parcel.version.contents)
      } else {
        :nothing
      }

      found = placing.look(link.home, link.destination(arrival))
      if found == needed { :arrives } else { :given_up }
    }
    :ready(update) => update.foresee_replacing()
    :half_moved(update) => update.foresee_moves()
    :swapped(update) => update.foresee_swap()
    :has_both_names | :moved => :has_arrived
    :decayed | :blocked(_) => :given_up
  }
}

// An arrival that replaces a file. Its paths are below the home.
type Update {
  home: read io.Folder,
  incoming: Text,
  target: Text,
  kept_as: Text,
  old_contents: Fingerprint,
  new_contents: Fingerprint,
}

fn Update.of(link: Link, arrival: Arrival) -> Update? {
  :replacing(old_contents, kept_as) = arrival.placement else return none
  Update {
    home: link.home,
    incoming: link.incoming_file(arrival.parcel.version.id),
    target: link.destination(arrival),
    kept_as: link.earlier_file(kept_as),
    old_contents,
    new_contents: arrival.parcel.version.contents,
  }
}

// A file in its place is a new one if the old one is among the earlier versions already.
fn Update.is_old_file_in_place(self) -> Bool {
  @home.exists(@target) and (not @home.exists(@kept_as) or is_same_file(@home, @target, @kept_as))
}

// Given that `incoming` doesn't hold the new version, whether it may be the user's file. Other
// bytes there are either a decayed copy, or an edit that was made just before the swap. So they're
// taken for the user's unless the old file is still in its place.
fn Update.is_swapped(self) -> Bool {
  if not @home.exists(@incoming) { return false }
  is_old_file = holds(@home, @incoming, @old_contents) catch _ { false }
  if is_old_file { return true }
  :file(found) = placing.look(@home, @target) else return true
  found != @old_contents and not is_same_file(@home, @incoming, @target)
}

// Carries out an update that's ready. If this fails, it tries to put the old file back.
fn Update.replace_file(self) {
  // The old file only leaves its place by itself if the disk has refused to swap it.
  claim before io.Folder.rename_new(_, from, _, _, _) {
    from == @incoming
      or from == @kept_as
      or last io.Folder.swap(_, @incoming, @target) returned false
  }

  claim if succeeds {
    holds(_, @incoming, @old_contents) returned true
      or io.Folder.rename_new(_, @incoming, @target) returned _
      or io.Folder.remove(_, @incoming) returned _
  }

  make_folders_above(@home, @kept_as)
  if not is_untouched(@home, @target, @old_contents) { fail InUse {} }

  // A durable swap would sync first, which gives an edit far longer to slip in.
  has_swapped = @home.swap(@incoming, @target, durable: false) catch e {
    if e.reason is :busy { fail InUse {} }
    fail e
  }

  if has_swapped {
    @finish_swap()
  } else {
    @move_aside()
    @finish_moves()
  }
}

fn Update.foresee_replacing(self) -> Prospect {
  can_replace = holds(@home, @target, @old_contents)
    and not placing.is_blocked(@home, @kept_as)
    and @home.is_open_for_writing(@target) != true
  if can_replace { :arrives } else { :given_up }
}

// Moves the old file on to the earlier versions. If that fails, it tries to put the old file back.
fn Update.finish_swap(self) {
  // An update only stands if the file that it swapped out was still the old version.
  claim if succeeds { holds(_, @incoming, @old_contents) returned true }

  {
    // The old file is checked again after the swap, so that no edit can slip in between the two.
    if not is_untouched(@home, @incoming, @old_contents) { fail InUse {} }
    sync_folders_above(@home, @target)
    move(@home, @incoming, @kept_as)
  } catch failure {
    if not @home.exists(@incoming) { fail failure }  // The move happened after all.
    is_undone = @swap_back()
    if is_undone or failure is not InUse(_) { fail failure }

    // The edit can't have its place back, and under the copy's name it would be cleared away.
    move(@home, @incoming, @kept_as)
    fail SetAside { kept_as: @kept_as }
  }
}

// Returns false, and leaves the two swapped, if someone has begun to work on the new version.
fn Update.swap_back(self) -> Bool {
  if not is_untouched(@home, @target, @new_contents) { return false }
  has_swapped_back = @home.swap(@incoming, @target)
  if not has_swapped_back { return false }
  if is_untouched(@home, @incoming, @new_contents) { return true }

  // An edit of the new version slipped in just before that swap, so it gets its place again.
  has_swapped_again = @home.swap(@incoming, @target)
  not has_swapped_again
}

fn Update.foresee_swap(self) -> Prospect {
  if is_untouched(@home, @incoming, @old_contents) { return :has_arrived }
  if is_untouched(@home, @target, @new_contents) { :brings_back(@incoming) } else { :given_up }
}

// The first of two moves, on a disk that can't swap. The file is missing until the second.
fn Update.move_aside(self) {
  {
    if @home.is_open_for_writing(@target) == true { fail InUse {} }
    move(@home, @target, @kept_as)
  } catch failure {
    @move_back()
    fail failure
  }
}

// The second of two moves. If this fails, it tries to put the old file back.
fn Update.finish_moves(self) {
  // It never moves a file out of its place.
  claim before io.Folder.rename_new(_, from, _, _, _) { from == @incoming or from == @kept_as }

  claim if succeeds {
    io.Folder.rename_new(_, @incoming, @target) returned _
      or io.Folder.remove(_, @incoming) returned _
  }

  {
    // The old file is checked after its move, so that no edit can slip in between the two.
    if @home.exists(@kept_as) and not holds(@home, @kept_as, @old_contents) { fail InUse {} }
    move(@home, @incoming, @target)
  } catch failure {
    @move_back()
    fail failure
  }
}

fn Update.move_back(self) {
  if @home.exists(@kept_as) and not @home.exists(@target) { move(@home, @kept_as, @target) }
}

fn Update.foresee_moves(self) -> Prospect {
  if placing.look(@home, @target) is not :nothing { return :given_up }
  is_edited = placing.look(@home, @kept_as) is :file(now) and now != @old_contents
  if is_edited { :brings_back(@kept_as) } else { :arrives }
}

// Fails with `exists` if `to` is taken.
fn move(home: io.Folder, from: Str, to: Str) {
  if is_same_file(home, from, to) {
    drop_old_name(home, from, to)
  } else {
    make_folders_above(home, to)
    home.rename_new(from, to)
  }
}

// One at a time, since a killed run may have left any of them unsynced.
fn make_folders_above(home: io.Folder, path: Str) {
  for folder in folders_above(path) { home.make_folders(folder) }
}

// Finishes a move that left the file with both names.
fn drop_old_name(home: io.Folder, from: Str, to: Str) {
  // The new name has to be durable first, or a power cut could leave the file with neither.
  claim before io.Folder.remove(_, _, _) { io.Folder.sync(_, parent(to)) returned _ }

  home.sync(parent(to))
  home.remove(from)
}

// The run that moved a file there may have been killed before it synced.
fn sync_folders_above(home: io.Folder, path: Str) {
  for folder in folders_above(path) {
    if timeless.kind_at(home, folder) != :folder { break }  // The user has removed it since.
    home.sync(folder)
  }
}

// Whether a file has been synced, and so has each folder on the way to it.
spec fn is_durable(path: Str) -> Bool {
  io.Folder.sync(_, path) returned _
    and every at in 0..path.size { path[at] != '/' or io.Folder.sync(_, path[..at]) returned _ }
}

// The program that made a user's file may have synced neither its bytes nor its name.
fn make_durable(home: io.Folder, path: Str) {
  claim if succeeds { is_durable(path) }

  home.sync(path)
  folders = folders_above(path)
  for done, folder in folders {
    invariant every synced in folders[..done] { io.Folder.sync(_, synced) returned _ }

    home.sync(folder)
  }
}

fn holds(home: io.Folder, path: Str, expected: Fingerprint) -> Bool {
  claim if succeeds {
    last placing.look(_, path) returned found and result == (found == :file(expected))
  }

  placing.look(home, path) == :file(expected)
}

// It asks first, so that a writer that it misses has changed the bytes by the time they're read.
// The size comes last, since a read doesn't see what's appended after it began.
fn is_untouched(home: io.Folder, path: Str, expected: Fingerprint) -> Bool {
  home.is_open_for_writing(path) != true
    and holds(home, path, expected)
    and home.open(path).size() == expected.size
}

fn parent(path: Str) -> Str { path.cut_last('/').0 }
