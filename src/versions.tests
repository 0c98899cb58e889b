import ./ledger { Ledger, Standing }

fn id(number: u8) -> Id { Id { high: 0, low: number } }
fn contents(byte: u8) -> Fingerprint { Fingerprint { size: 1, sha256: [byte; 32] } }
fn first(number: u8, byte: u8) -> Version { Version { id: id(number), contents: contents(byte) } }

// At a station that knows of no other version.
fn compare(arrived: Version, here: Version) -> Standing {
  Ledger.new().history().compare(arrived, here)
}

test "an edit is newer than all of its past, even if it goes back to old contents" {
  draft = first(9, 'a')
  second = draft.edited(id(5), contents('b'))
  third = second.edited(id(1), contents('c'))
  expect compare(third, draft) == :newer
  expect compare(draft, third) == :older
  expect compare(second.edited(id(2), contents('a')), second) == :newer
}

test "two edits of one version conflict, unless they agree" {
  draft = first(1, 'a')
  mine = draft.edited(id(2), contents('b'))
  expect compare(draft.edited(id(3), contents('c')), mine) == :conflicting
  expect compare(draft.edited(id(3), contents('b')), mine) == :same_contents
  expect compare(first(4, 'd'), draft) == :conflicting
}

test "once two sides agree, an edit by either is newer" {
  (mine, theirs) = (first(1, 'a'), first(2, 'a'))
  expect compare(theirs.edited(id(3), contents('b')), mine.joined(theirs)) == :newer
  expect compare(mine.joined(theirs).edited(id(3), contents('b')), theirs) == :newer
  expect compare(mine.joined(theirs).edited(id(3), contents('b')), theirs.joined(mine)) == :newer
}
