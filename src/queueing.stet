// Finds the files that are new or changed, and queues a copy of each. Every file is read at every
// visit, since neither its size nor its times can show that it's unchanged.
import io
import ./contents
import ./link { Link }
import ./names { WorkPath }
import ./placing
import ./room { Reserve }
import ./timeless
import ./versions { Fingerprint, Id }

type Snapshot { path: WorkPath, id: Id, contents: Fingerprint }

// The file may not be whole yet.
type OpenForWriting {}

// Passes each file that could travel to `examine`, and reports those that can't.
fn for_each_file(
  link: Link,
  edit problems: List<Text>,
  examine: fn(WorkPath) fails contents.Mismatch | OpenForWriting | io.Error,
) {
  entries = timeless.walk(
    link.home,
    link.partner,
    enter: folder => not names.is_hidden(folder),
    on_failure: e => problems.push("Couldn't look for new work in {e.unquoted()}."),
  )

  for entry in entries {
    if entry.kind is :folder or names.is_hidden(entry.name) { continue }
    shown = link.work_file(entry.name)
    if entry.kind is :file and WorkPath.of(entry.name) is some(path) {
      run_or_report(shown, edit problems, () => examine(path))
    } else {
      problems.push("Couldn't queue {shown}: only ordinary files travel.")
    }
  }
}

// A file that can't be queued adds a line to `problems`, and doesn't hold up the others.
fn run_or_report(
  shown: Str,
  edit problems: List<Text>,
  step: fn() fails contents.Mismatch | OpenForWriting | io.Error,
) {
  step() catch failure {
    problems.push(match failure {
      contents.Mismatch(_) => "Couldn't queue {shown}: it's being changed."
      OpenForWriting(_) =>
        "Couldn't queue {shown}: it's open for writing. Close it, and visit again."
      io.Error(e) => "Couldn't queue {shown}: {e.reason}."
    })
  }
}

// What a visit that was cut off did to the shared folder, and the ledger doesn't have yet. All
// these paths are below the home.
pub data Unrecorded {
  arrived: Map<Text, Fingerprint> = Map(),
  moved_aside: Map<Text, Text> = Map(),  // Where each edited file is, until it's brought back.
}

// The sizes of the files that the next visit would queue, given room.
pub fn sizes_of_changes(
  link: Link,
  unrecorded: Unrecorded,
  edit problems: List<Text>,
) -> List<Size> {
  var sizes = List<Size>()
  for shown, kept_as in unrecorded.moved_aside {
    run_or_report(shown, edit problems, () => {
      check_closed(link, kept_as)
      sizes.push(link.home.open(kept_as).size())
    })
  }

  if not link.home.exists(link.partner) { return sizes }
  for_each_file(link, edit problems, path => {
    file = link.work_file(path)
    found = contents.fingerprint(link.home.open(file))
    is_changed = if unrecorded.arrived.get(file) is some(arrived) {
      found != arrived
    } else {
      link.ledger.is_changed(path, found)
    }

    if is_changed {
      check_closed(link, file)
      sizes.push(found.size)
    }
  })

  sizes
}

fn check_closed(link: Link, file: Str) {
  is_open = link.home.is_open_for_writing(file) catch _ { none }
  if is_open == true { fail OpenForWriting {} }
}

pub fn queue_changes(edit link: Link, edit problems: List<Text>) {
  var snapshots = List<Snapshot>(), seen = Set<Text>(), reserve = Reserve.new(link.home)
  for_each_file(link, edit problems, path => {
    seen.add(path)
    if snapshot_if_changed(link, path, edit reserve) is some(taken) { snapshots.push(taken) }
  })

  deleted = find_deleted(link, seen)
  if snapshots.is_empty() and deleted.is_empty() { return }
  copies = placing.conflicting_copies(link)
  link.change((edit ledger) => {
    ledger.note_deleted(deleted)
    for snapshot in snapshots {
      ledger.enqueue(
        snapshot.path,
        snapshot.id,
        snapshot.contents,
        copies.get(snapshot.path) else [],
      )
    }
  })
}

// Returns the last known version of each file that has newly gone. One that wasn't `seen` may just
// be in a folder that couldn't be read, so the disk has to say that no file is there.
fn find_deleted(link: Link, seen: Set<Text>) -> List<Id> {
  var deleted = List<Id>()
  for path, version in link.ledger.files {
    if seen.has(path) or link.ledger.was_deleted(path) { continue }
    found = placing.look(link.home, link.work_file(path)) catch _ { continue }
    if found is not :file(_) { deleted.push(version.id) }
  }

  deleted
}

fn snapshot_if_changed(link: Link, path: WorkPath, edit reserve: Reserve) -> Snapshot? {
  // A file is passed over only if it has just been read, and holds its last known version, and no
  // visit has found it gone since.
  claim if succeeds and result is none { not link.ledger.was_deleted(path) }
  claim if succeeds and result is none {
    any contents.fingerprint(_, _) returned found { link.ledger.files.get(path)?.contents == found }
  }

  // One that nobody has changed or put back is never queued again.
  claim if succeeds and result is some(taken) {
    link.ledger.files.get(path)?.contents != taken.contents or link.ledger.was_deleted(path)
  }

  // A file's bytes are saved before it's queued.
  claim if succeeds and result is some(taken) {
    taken.path == path
      and contents.save_checked(_, taken.contents, _, link.queued_file(taken.id)) returned _
  }

  claim before contents.save_checked(_, copied, _, _) {
    Reserve.admit(size: copied.size) returned _
  }

  // No file is copied without asking whether it's still being written, or if it is.
  claim before contents.save_checked(_, _, _, _) {
    io.Folder.is_open_for_writing(_, link.work_file(path)) called
      and not io.Folder.is_open_for_writing returned some(true)
  }

  file = link.home.open(link.work_file(path))
  found = contents.fingerprint(file)
  if not link.ledger.is_changed(path, found) { return none }

  // This comes between the two reads, so a writer that it misses makes them differ.
  check_closed(link, link.work_file(path))
  past = link.ledger.files.get(path)?.made_from.size else 0
  reserve.admit(link, path, past, found.size)
  id = Id.random()
  contents.save_checked(file, found, link.home, link.queued_file(id))
  Snapshot { path, id, contents: found }
}
