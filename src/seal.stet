// A seal shows whether some bytes are still exactly what was written. Everything that this program
// saves for itself or for another station is sealed:
//
//     "COURIER1" | the body's size | that size with its bits flipped | the body | SHA-256 of all that
//
// The size is there twice so that a reader needn't load gigabytes to find that it's damaged.
import sha256

const magic = "COURIER1"
const checksum_size = 32

// How many bytes come before the body.
pub const prefix_size = 16

// One of a station's own records has a broken seal.
pub data Damaged { file: Text }

Damaged is Shown {
  fn text(self) -> LogLine { "{@file} is damaged" }
}

pub fn wrap(body: [u8]) -> List<u8> {
  var sealed = copy magic.bytes
  sealed.put_be32(u32(body.size))
  sealed.put_be32(~u32(body.size))
  sealed.extend(body)
  checksum = sha256.sha256(sealed)
  sealed.extend(checksum)
  sealed
}

// Returns the whole size of the sealed bytes that begin with `prefix`, or none if that's damaged.
pub fn whole_size(prefix: [u8]) -> Size? {
  body_size = try prefix.be32(magic.size)
  if not prefix.starts_with(magic) or prefix.be32(magic.size + 4) != ~body_size { return none }
  prefix_size + Int(body_size) + checksum_size
}

// Returns the body, or none if any byte has been changed, lost or added.
pub fn unwrap(sealed: [u8]) -> [u8]? {
  // Nothing is believed unless its checksum covers all of it.
  claim if result is some(body) {
    sealed == sealed[..prefix_size] + body + sha256.sha256(sealed[..prefix_size + body.size])[..]
  }

  if whole_size(sealed) != sealed.size { return none }
  end = sealed.size - checksum_size
  if sha256.sha256(sealed[..end])[..] != sealed[end..] { return none }
  sealed[prefix_size..end]
}

test "a body reads back" (body: List<u8>) { expect unwrap(wrap(body)) == body[..] }

test "any changed bit, lost end or added byte breaks the seal" (body: List<u8>) {
  sealed = wrap(body)
  for at in 0..sealed.size {
    expect unwrap(sealed[..at]) is none
    var changed = copy sealed
    changed[at] ^= 1 << (at % 8)
    expect unwrap(changed) is none
  }

  expect unwrap(concat([sealed, "x"])) is none
}
