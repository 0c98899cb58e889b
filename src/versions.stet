// Decides which of two versions of a file is newer. There are no times here: each version lists
// the ones that it was made from.
import bytes { Bytes }
import codec

// Names one version of one file, and the parcel that carries it. It's random and not the parcel's
// number, because a station that's restored from a backup uses its numbers again.
pub data Id { high: u64, low: u64 }
pub Id is Bytes

pub fn Id.random() -> Id {
  drawn = Random.bytes(16)
  Id { high: drawn.be64(0) else panic("16 bytes"), low: drawn.be64(8) else panic("16 bytes") }
}

pub fn Id.hex(self) -> Text { codec.hex(concat([@high.be_bytes(), @low.be_bytes()])) }

// Stands in a file's past for the deletion of this version, which no parcel carries.
pub fn Id.of_deletion(self) -> Id { Id { high: ~@high, low: ~@low } }

// Copies are named by this, so two that shared it would overwrite each other.
test "an id's text has all of it" (id: Id) {
  raw = codec.from_hex(id.hex()) else panic("it's hex")
  expect raw.be64(0) == id.high and raw.be64(8) == id.low
}

// Stands for a file's bytes.
pub data Fingerprint { size: Size, sha256: [u8; 32] }

// A version in `made_from` comes after those that it was made from. The last is the one that was
// edited, or else the conflicting copy that was taken, or the deletion that was undone.
pub data Version { id: Id, contents: Fingerprint, made_from: List<Id> = [] }

// Returns the version that someone makes by changing this one.
pub fn Version.edited(self, id: Id, contents: Fingerprint) -> Version {
  // An edit remembers all of its past, so it's known to be newer even if the parcels between are
  // lost.
  claim every past: Id {
    result.made_from.has(past) == (past == @id or @made_from.has(past))
  }

  claim result.id == id and result.contents == contents

  Version { id, contents, made_from: @made_from + [@id] }
}

// Returns one version that stands for both this and `twin`, which has the same bytes. An edit of
// it is newer than either.
pub fn Version.joined(self, twin: Version) -> Version {
  // It remembers both pasts, and makes nothing up.
  claim every past: Id {
    result.made_from.has(past) == (past == @id or @made_from.has(past) or twin.made_from.has(past))
  }

  claim result.id == twin.id and result.contents == twin.contents

  var joined = copy twin
  for past in @made_from { joined.made_from.push_unique(past) }
  joined.made_from.push_unique(@id)
  joined
}

// Whether this is the version `id`, or was made from it.
pub spec fn Version.includes(self, id: Id) -> Bool { id == @id or @made_from.has(id) }

// What a station knows of all the versions that it has met, wherever they went.
pub data History {
  superseded: Set<Id> = Set(),  // Those that another was made from.
  contents: Map<Id, Fingerprint> = Map(),
}

// Whether `settling` is just a copy that one side took, while the other made `later` from the same
// version. Then it has no work of its own. A parcel can't say so, since older programs couldn't
// read it, but no other version has the bytes of the last in its past.
pub fn History.is_overtaken(self, settling: Version, later: Version) -> Bool {
  claim if result {
    any taken in settling.made_from {
      later.made_from.has(taken) and @contents.get(taken) == settling.contents
    }
  }

  taken = settling.made_from.last() else return false
  if @contents.get(taken) != settling.contents { return false }

  // If they share anything since, the other side has taken what this one gave up.
  later.made_from.last_where(past => settling.made_from.has(past)) == taken
}

// How a version that has arrived stands to the one that's here.
pub type Standing = older | same_contents | newer | conflicting

pub fn compare(arrived: Version, here: Version, history: History = History {}) -> Standing {
  // Nobody's work gives way to a version that wasn't made from it.
  claim if result is :newer {
    arrived.made_from.has(here.id) or history.is_overtaken(here, arrived)
  }

  claim if result is :older {
    here.made_from.has(arrived.id) or history.is_overtaken(arrived, here)
  }

  claim if result is :same_contents { arrived.contents == here.contents }

  // An old version never takes the place of one that was made from it.
  claim if here.made_from.has(arrived.id) { result is :older }

  // There's a conflict only if both sides changed the file, and in different ways.
  claim if result is :conflicting {
    arrived.contents != here.contents
      and not arrived.made_from.has(here.id)
      and not here.made_from.has(arrived.id)
      and not history.is_overtaken(here, arrived)
      and not history.is_overtaken(arrived, here)
  }

  if here.made_from.has(arrived.id) { return :older }
  is_made_from_here = arrived.made_from.has(here.id)
  if not is_made_from_here and history.is_overtaken(arrived, here) { return :older }
  if arrived.contents == here.contents { return :same_contents }
  if is_made_from_here or history.is_overtaken(here, arrived) { :newer } else { :conflicting }
}

// Agreeing never turns an old version into a rival: whatever either side had before is older than
// the next edit.
pub proof fn agreeing_forgets_nothing(mine: Version, twin: Version, early: Version, next: Version) {
  require mine.includes(early.id) or twin.includes(early.id)
  claim compare(early, mine.joined(twin).edited(next.id, next.contents)) is :older
}
