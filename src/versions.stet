// A version of a file, and how one is made from another. There are no times here: each version
// lists the ones that it was made from, and history.stet decides by that which is newer.
import bytes { Bytes }
import codec

// Names one version of one file, and the parcel that carries it. It's random and not the parcel's
// number, because a station that's restored from a backup uses its numbers again.
pub data Id { high: u64, low: u64 }
pub Id is Bytes

pub fn Id.random() -> Id {
  drawn = Random.bytes(16)
  Id { high: drawn.be64(0) else panic("16 bytes"), low: drawn.be64(8) else panic("16 bytes") }
}

pub fn Id.hex(self) -> Text { codec.hex(concat([@high.be_bytes(), @low.be_bytes()])) }

// Stands in a file's past for the deletion of this version. A parcel's past can only hold ids, so
// the mark has to be one that no version has. With its bits flipped, a random id is as unlikely to
// be taken as a new one, and every station works out the same mark. Parcels and ledgers already
// hold these marks, so this can't change.
pub fn Id.deletion_mark(self) -> Id { Id { high: ~@high, low: ~@low } }

// Copies are named by this, so two that shared it would overwrite each other.
test "an id's text has all of it" (id: Id) {
  raw = codec.from_hex(id.hex()) else panic("it's hex")
  expect raw.be64(0) == id.high and raw.be64(8) == id.low
}

// Stands for a file's bytes.
pub data Fingerprint { size: Size, sha256: [u8; 32] }

// A version in `made_from` comes after those that it was made from. Each of the three ways to make
// a version ends that list in its own way, and `History.copied_from` tells them apart by the bytes:
//
//     edited     with the version that was changed, which had other bytes
//     put_back   with the mark of the deletion, which has none
//     joined     with a version that has the same bytes, unless that was in its past already
pub data Version { id: Id, contents: Fingerprint, made_from: List<Id> = [] }

// Returns the version that someone makes by changing this one.
pub fn Version.edited(self, id: Id, contents: Fingerprint) -> Version {
  // An edit remembers all of its past, so it's known to be newer even if the parcels between are
  // lost.
  claim every past: Id {
    result.made_from.has(past) == (past == @id or @made_from.has(past))
  }

  claim result.id == id and result.contents == contents

  Version { id, contents, made_from: @made_from + [@id] }
}

// Returns the version that someone makes by putting a file where this one was deleted. That's work
// of its own, even if it has the same bytes.
pub fn Version.put_back(self, id: Id, contents: Fingerprint) -> Version {
  var version = @edited(id, contents)
  version.made_from.push(@id.deletion_mark())
  version
}

// Returns one version that stands for both this and `twin`, which has the same bytes. An edit of
// it is newer than either.
pub fn Version.joined(self, twin: Version) -> Version {
  // It remembers both pasts, and makes nothing up.
  claim every past: Id {
    result.made_from.has(past) == (past == @id or @made_from.has(past) or twin.made_from.has(past))
  }

  claim result.id == twin.id and result.contents == twin.contents

  var joined = copy twin
  for past in @made_from { joined.made_from.push_unique(past) }
  joined.made_from.push_unique(@id)
  joined
}

// Whether this is the version `id`, or was made from it.
pub spec fn Version.includes(self, id: Id) -> Bool { id == @id or @made_from.has(id) }
