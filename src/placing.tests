import ./ledger { Ledger }
import ./versions { Id }

fn bytes_of(byte: u8) -> Fingerprint { Fingerprint { size: 1, sha256: [byte; 32] } }
fn id(number: u8) -> Id { Id { high: 0, low: number } }

// At a station that knows of no other version.
fn choice(arrived: Version, known: Version?, found: Found, was_deleted: Bool = false) -> Choice {
  choose(arrived, known, found, was_deleted, Ledger.new().history())
}

test "what becomes of an arrival" {
  draft = Version { id: id(1), contents: bytes_of('a') }
  final = draft.edited(id(2), bytes_of('b'))
  rival = draft.edited(id(3), bytes_of('c'))
  expect choice(draft, none, :nothing) == :fill_gap
  expect choice(final, draft, :file(bytes_of('a'))) == :replace(bytes_of('a'))
  expect choice(draft, final, :file(bytes_of('b'))) == :file_away
  expect choice(rival, final, :file(bytes_of('b'))) == :keep_both
  expect choice(final, draft, :obstacle) == :keep_both

  // The user has deleted the file.
  expect choice(rival, final, :nothing) == :fill_gap
  expect choice(draft, final, :nothing) == :file_away

  // The user has written to it since it was queued.
  expect choice(final, draft, :file(bytes_of('z'))) == :wait
  expect choice(final, none, :file(bytes_of('z'))) == :wait
  expect choice(final, draft, :file(bytes_of('a')), was_deleted: true) == :wait
}
