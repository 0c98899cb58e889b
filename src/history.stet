// What a station knows about the versions of its files, and which of two is newer by that.
//
// A version brings its own past with it, in `made_from`. The ledger has each file's latest version,
// and four private fields for what those don't show. Only this file uses them.
part of ledger

// Whether a visit has found the file gone, since it was last queued or arrived.
pub fn Ledger.was_deleted(self, path: Str) -> Bool {
  @files.get(path) is some(version) and @deleted.has(version.id)
}

pub fn Ledger.note_deleted(edit self, versions: [Id]) { @deleted.extend(versions) }

// Whether the file at `path` holds something other than its last known version, or was put back.
pub fn Ledger.is_changed(self, path: Str, contents: Fingerprint) -> Bool {
  @files.get(path)?.contents != contents or @was_deleted(path)
}

// The path that a conflicting copy was sent for. It's none once the copy has been edited, or if an
// older program made it.
pub fn Ledger.original_path(self, version: Id) -> WorkPath? { @sent_for.get(version) }

// Returns a file's next version. It keeps the checksum of the last, since the partner may yet take
// its copy of that.
fn Ledger.note_edit(edit self, path: Str, id: Id, contents: Fingerprint) -> Version {
  was = @files.get(path) else return Version { id, contents }
  @edited[was.id] = was.contents
  if @deleted.has(was.id) { was.put_back(id, contents) } else { was.edited(id, contents) }
}

fn Ledger.note_arrival(edit self, arrival: Arrival) {
  Parcel { path, version, .. } = arrival.parcel
  @superseded.extend(version.made_from)
  if arrival.placement is :beside(_) { @sent_for[version.id] = path }
}

// All that's known of the versions that have been here, wherever they went. Only a ledger can make
// one, so nothing is compared without it.
pub type History {
  // The versions that any other was made from, whether that arrived or was made here.
  pub readonly ancestors: Set<Id>,
  // The bytes of each version that's in a file now, or was edited here.
  pub readonly contents: Map<Id, Fingerprint>,
}

pub fn Ledger.history(self) -> History {
  claim every id: Id {
    result.ancestors.has(id)
      == (@superseded.has(id) or any _, version in @files { version.made_from.has(id) })
  }

  var history = History { ancestors: @superseded, contents: @edited }
  for _, version in @files {
    history.ancestors.extend(version.made_from)  // This is all that an older program kept.
    history.contents[version.id] = version.contents
  }

  history
}

// The version that this one is just a copy of, as when someone has taken a conflicting copy to
// settle it. A parcel can't say so, since older programs couldn't read it. But only a version that
// was `joined` has the bytes of the last in its past.
fn History.copied_from(self, version: Version) -> Id? {
  last = try version.made_from.last()
  if @contents.get(last) == version.contents { last } else { none }
}

// Whether `settling` is just a copy that one side took, while the other made `later` from the same
// version. Then it has no work of its own.
pub fn History.is_overtaken(self, settling: Version, later: Version) -> Bool {
  claim if result {
    any taken in settling.made_from {
      later.made_from.has(taken) and @contents.get(taken) == settling.contents
    }
  }

  taken = @copied_from(settling) else return false

  // If they share anything since, the other side has taken what this one gave up.
  later.made_from.last_where(past => settling.made_from.has(past)) == taken
}

// How a version that has arrived stands to the one that's here.
pub type Standing = older | same_contents | newer | conflicting

pub fn History.compare(self, arrived: Version, here: Version) -> Standing {
  // Nobody's work gives way to a version that wasn't made from it.
  claim if result is :newer {
    arrived.made_from.has(here.id) or @is_overtaken(here, arrived)
  }

  claim if result is :older {
    here.made_from.has(arrived.id) or @is_overtaken(arrived, here)
  }

  claim if result is :same_contents { arrived.contents == here.contents }

  // An old version never takes the place of one that was made from it.
  claim if here.made_from.has(arrived.id) { result is :older }

  // There's a conflict only if both sides changed the file, and in different ways.
  claim if result is :conflicting {
    arrived.contents != here.contents
      and not arrived.made_from.has(here.id)
      and not here.made_from.has(arrived.id)
      and not @is_overtaken(here, arrived)
      and not @is_overtaken(arrived, here)
  }

  if here.made_from.has(arrived.id) { return :older }
  is_made_from_here = arrived.made_from.has(here.id)
  if not is_made_from_here and @is_overtaken(arrived, here) { return :older }
  if arrived.contents == here.contents { return :same_contents }
  if is_made_from_here or @is_overtaken(here, arrived) { :newer } else { :conflicting }
}

// Agreeing never turns an old version into a rival: whatever either side had before is older than
// the next edit.
pub proof fn agreeing_forgets_nothing(
  history: History,
  mine: Version,
  twin: Version,
  early: Version,
  next: Version,
) {
  require mine.includes(early.id) or twin.includes(early.id)
  claim history.compare(early, mine.joined(twin).edited(next.id, next.contents)) is :older
}
