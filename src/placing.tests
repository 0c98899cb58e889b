import ./versions { Id }

fn bytes_of(byte: u8) -> Fingerprint { Fingerprint { size: 1, sha256: [byte; 32] } }
fn id(number: u8) -> Id { Id { high: 0, low: number } }

test "what becomes of an arrival" {
  draft = Version { id: id(1), contents: bytes_of('a') }
  final = draft.edited(id(2), bytes_of('b'))
  rival = draft.edited(id(3), bytes_of('c'))
  expect choose(draft, none, :nothing) == :fill_gap
  expect choose(final, draft, :file(bytes_of('a'))) == :replace(bytes_of('a'))
  expect choose(draft, final, :file(bytes_of('b'))) == :file_away
  expect choose(rival, final, :file(bytes_of('b'))) == :keep_both
  expect choose(final, draft, :obstacle) == :keep_both

  // The user has deleted the file.
  expect choose(rival, final, :nothing) == :fill_gap
  expect choose(draft, final, :nothing) == :file_away

  // The user has written to it since it was queued.
  expect choose(final, draft, :file(bytes_of('z'))) == :wait
  expect choose(final, none, :file(bytes_of('z'))) == :wait
  expect choose(final, draft, :file(bytes_of('a')), was_deleted: true) == :wait
}
