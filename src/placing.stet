// Decides where an arriving file goes. Nothing here changes the disk.
import io
import ./contents
import ./ledger { History, Parcel, Placement }
import ./link { Link }
import ./names { WorkPath }
import ./timeless
import ./versions { Fingerprint, Version }

// The user is working on the file that an arrival concerns, so that has to wait for another visit.
pub data InUse {}

// What's at a path. An obstacle is a folder or a symlink there, or a file in place of a folder
// above it.
pub type Found = nothing | obstacle | file(Fingerprint)

type Choice = fill_gap | replace(Fingerprint) | keep_same | file_away | keep_both | wait

// Whether `later` was made from `early`, or from the version that `early` is just a copy of.
spec fn is_made_from(later: Version, early: Version, history: History) -> Bool {
  later.made_from.has(early.id) or history.is_overtaken(early, later)
}

spec fn is_outdated(arrived: Version, known: Version?, history: History) -> Bool {
  history.ancestors.has(arrived.id)
    or (known is some(mine)
      and (mine.made_from.has(arrived.id)
        or (history.is_overtaken(arrived, mine) and not arrived.made_from.has(mine.id))))
}

// `known` is the ledger's version of the file, and `found` is what's really there.
fn choose(
  arrived: Version,
  known: Version?,
  found: Found,
  was_deleted: Bool,
  history: History,
) -> Choice {
  // A file is only replaced by a version that was made from the very bytes that it holds.
  claim if result is :replace(old_contents) {
    known is some(mine)
      and is_made_from(arrived, mine, history)
      and found == :file(mine.contents)
      and old_contents == mine.contents
      and not was_deleted
  }

  // An arrival is only left out if its bytes are there, and only filed away if it's out of date.
  claim if result is :keep_same { found == :file(arrived.contents) }
  claim (result is :file_away) == is_outdated(arrived, known, history)
  claim if result is :fill_gap { found is :nothing }

  // When both sides changed a file, both copies are kept.
  claim if known is some(mine)
      and found == :file(mine.contents)
      and not was_deleted
      and mine.contents != arrived.contents
      and not is_made_from(arrived, mine, history)
      and not is_outdated(arrived, known, history) {
    result is :keep_both
  }

  // An arrival only waits for an edit that hasn't been queued yet. Putting a file back is one.
  claim if result is :wait {
    found is :file(now) and (known?.contents != now or was_deleted)
  }

  if history.ancestors.has(arrived.id) { return :file_away }
  mine = known else return choose_without_version(found)
  holds_mine = found == :file(mine.contents) and not was_deleted
  match history.compare(arrived, mine) {
    :older => :file_away
    _ if not holds_mine => choose_without_version(found)
    :same_contents => :keep_same
    :newer => :replace(mine.contents)
    :conflicting => :keep_both
  }
}

// For a path that holds no version that the ledger knows. A file there is an edit that has yet to
// be queued.
table choose_without_version(found: Found) -> Choice {
  :nothing  => :fill_gap
  :obstacle => :keep_both
  :file(_)  => :wait
}

pub fn place(link: Link, history: History, parcel: Parcel) -> Placement {
  // A conflicting copy never takes over another file's past, even if that file is gone.
  claim if succeeds and result is :beside(path) { not link.ledger.files.has(path) }

  // A file only gives way to a version that was made from the bytes that were found in it.
  claim if succeeds and result is :replacing(old_contents, _) {
    link.ledger.files.get(parcel.path) is some(mine)
      and is_made_from(parcel.version, mine, history)
      and old_contents == mine.contents
      and look(_, link.work_file(parcel.path)) returned :file(old_contents)
  }

  // An arrival is put among the earlier versions just if one that's been here was made from it.
  claim if succeeds {
    (result is :outdated(_))
      == is_outdated(parcel.version, link.ledger.files.get(parcel.path), history)
  }

  found = look(link.home, link.work_file(parcel.path))
  number = parcel.number
  known = link.ledger.files.get(parcel.path)
  match choose(parcel.version, known, found, link.ledger.was_deleted(parcel.path), history) {
    :fill_gap => :fresh
    :keep_same => :already_here
    :replace(old_contents) => :replacing(
      old_contents,
      free_path(link, link.earlier_folder(), parcel.path, "before parcel {number}"),
    )
    :file_away => :outdated(free_path(link, link.earlier_folder(), parcel.path, "parcel {number}"))
    :keep_both =>
      :beside(free_path(link, link.partner, parcel.path, "{conflict_note(link)}{number}"))
    :wait => fail InUse {}
  }
}

// A conflicting copy has this in its name, and then its parcel's number.
fn conflict_note(link: Link) -> Text { "from {link.partner}, parcel " }

// Returns the last known version of each conflicting copy, under the path that it was put beside.
// The ledger still has those that the user has moved since.
pub fn conflicting_copies(link: Link) -> Map<Text, List<Version>> {
  var copies = Map<Text, List<Version>>()
  note = conflict_note(link)
  for path, version in link.ledger.files {
    original = link.ledger.original_path(version.id) else names.without_note(path, note)
    if original is some(beside) { copies.get_or_insert(beside, []).push(version) }
  }

  copies
}

pub fn look(home: io.Folder, path: Str) -> Found {
  // A file is read afresh every time, from its first byte.
  claim if succeeds and result is :file(found) {
    any io.Folder.open(_, opened) returned file {
      opened == path and any contents.fingerprint(read, at) returned measured {
        read.name == file.name and at == 0 and measured == found
      }
    }
  }

  if is_blocked(home, path) { return :obstacle }
  kind = timeless.kind_at(home, path) else return :nothing
  if kind is :file { :file(contents.fingerprint(home.open(path))) } else { :obstacle }
}

// Whether something other than a folder is in the place of one above `path`.
pub fn is_blocked(home: io.Folder, path: Str) -> Bool {
  for folder in names.folders_above(path) {
    if timeless.kind_at(home, folder) is some(kind) and kind is not :folder { return true }
  }

  false
}

// Returns an unused path below `folder` for a copy of `path`, with `note` in its name. If the copy
// can't go in the same subfolder, it goes at the top.
fn free_path(link: Link, folder: Str, path: WorkPath, note: Str) -> WorkPath {
  // Nothing is there, and no deleted file's past is kept under that name.
  claim if succeeds { io.Folder.exists(_, "{folder}/{result}") returned false }
  claim if succeeds { not link.ledger.files.has(result) }

  original = if is_blocked(link.home, "{folder}/{path}") {
    names.file_name(path)
  } else {
    copy path
  }

  var candidate = names.with_note(original, note), attempt = 1
  while link.home.exists("{folder}/{candidate}") or link.ledger.files.has(candidate) {
    attempt += 1
    candidate = names.with_note(original, "{note}, copy {attempt}")
  }

  candidate
}
