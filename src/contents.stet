// Measures and copies a file's bytes, a piece at a time, so that no file has to fit in memory.
import io
import sha256 { Sha256 }
import ./versions { Fingerprint }

// The bytes that were read aren't the ones that were expected.
pub data Mismatch {}

// Passes the file's bytes from offset `at` on to `add`, and returns their fingerprint.
fn pour<E>(file: io.File, at: Size, add: fn([u8]) fails E | io.Error) -> Fingerprint {
  var hash = Sha256.new()
  file.read_with(at: at, piece => {
    hash.add(piece)
    add(piece)
  })

  Fingerprint { size: hash.size(), sha256: hash.digest() }
}

pub fn fingerprint(file: io.File, at: Size = 0) -> Fingerprint {
  pour(file, at, _ => {})
}

// Saves `header`, and then the bytes of `source` from offset `at` on, durably. Unless those are the
// `expected` bytes, it fails with Mismatch and no file appears.
pub fn save_checked(
  source: io.File,
  expected: Fingerprint,
  folder: io.Folder,
  path: Str,
  at: Size = 0,
  header: [u8] = [],
) {
  claim if succeeds { pour returned expected }

  folder.save_with(path, add => {
    add(header)
    if pour(source, at, add) != expected { fail Mismatch {} }
  })
}
