// The names of stations, and of the files that they share.
import system

// A station's name is also a folder's name on the courier's disk, which may ignore case.
pub type StationName = Text
  where is_station_name(it), "must be 1 to 64 lower-case letters, digits or hyphens"

fn is_station_name(name: Str) -> Bool {
  1 <= name.size <= 64 and name.bytes.all(byte => byte is 'a'..='z' | '0'..='9' | '-')
}

// Linux's limit on one name in a path.
const max_name_bytes = 255

// A file's path below a shared folder. A parcel that names anything else can't be read.
pub type WorkPath = Text where is_work_path(it)

fn is_work_path(path: Str) -> Bool {
  raw = system.encode_file_name(path) else return false
  raw.split('/')
    .all(name => 1 <= name.size <= max_name_bytes and name[0] != '.' and not name.has(0))
}

// Hidden files belong to editors and other programs, and don't travel.
pub fn is_hidden(path: Str) -> Bool { path.starts_with(".") or path.contains("/.") }

// When space is short, urgent work skips the backlog.
pub fn is_urgent(path: Str) -> Bool { path.starts_with("urgent/") }

pub fn file_name(path: WorkPath) -> WorkPath {
  (first, last) = path.cut_last('/')
  last else first
}

// Returns the paths of the folders on the way to `path`, from the top down.
pub fn folders_above(path: Str) -> List<Str> {
  claim every at in 0..path.size { path[at] != '/' or result.has(path[..at]) }

  var folders = List<Str>()
  for at, byte in path.bytes {
    if byte == '/' { folders.push(path[..at]) }
  }

  folders
}

// Anything longer is taken for part of the name.
const max_extension_bytes = 16

// Turns a/b.txt into "a/b (note).txt", and shortens the b if the name would be too long.
pub fn with_note(path: WorkPath, note: Str) -> WorkPath {
  name = file_name(path)
  (before_dot, after_dot) = name.cut_last('.')
  stem = if after_dot is some(extension) and extension.size <= max_extension_bytes {
    before_dot
  } else {
    name[..]
  }

  ending = " ({note}){name[stem.size..]}"
  "{path[..path.size - name.size]}{stem.first_bytes(max_name_bytes - ending.size)}{ending}"
}

// Undoes `with_note`, for a note that begins with `start`. A name that was shortened stays so.
pub fn without_note(path: Str, start: Str) -> Text? {
  (before, rest) = path.cut_last_text(" ({start}")
  (_, after) = (try rest).cut(')')
  "{before}{try after}"
}

expect folders_above("año/b/c.txt") == ["año", "año/b"]
expect folders_above("c.txt").is_empty()
expect without_note("a (my 1)/b (my 2) (my 3, copy 2).c)", "my ") == "a (my 1)/b (my 2).c)"
expect without_note(each("a", "a (your 1)", "a (my 1"), "my ") is none
expect with_note("a.b/c.tar.gz", "mine") == "a.b/c.tar (mine).gz"
expect with_note("a.b/c", "mine") == "a.b/c (mine)"
expect with_note("{"ñ".repeat(125)}.txt", "mine") == "{"ñ".repeat(122)} (mine).txt"
expect with_note("a.{"b".repeat(253)}", "mine") == "a.{"b".repeat(246)} (mine)"
expect is_station_name("chaska-2")
expect not is_station_name(each("", "Chaska", "a/b", "..", "a_b"))
expect is_work_path(each("a", "matemáticas/semana 1.odt", "a..b"))
expect not is_work_path(each("", "/a", "a/", "a//b", "../a", "a/../b", "a/.ssh/b", "a\0"))
expect not is_work_path("a".repeat(256))
expect is_urgent(each("urgent/exam.txt", "urgent/june/roof.txt"))
expect not is_urgent(each("Urgent/a.txt", "math/urgent/a.txt", "urgent.txt", "urgent", "urgente/a"))

// These are one byte, two, four, and a byte that isn't UTF-8, which takes four in a Text.
type Letter = plain | dot | accented | emoji | latin

test "a copy of any file has a name that's allowed, in the same folder" (
  runs: List<(Letter, u8)>,
  number: u32,
) {
  var raw = copy "a".bytes
  for (letter, count) in runs {
    spelled: List<u8> = match letter {
      :plain => ['a']
      :dot => ['.']
      :accented => copy "ñ".bytes
      :emoji => copy "🦙".bytes
      :latin => [0xf1]
    }

    for _ in 0..count {
      if raw.size + spelled.size <= max_name_bytes { raw.extend(spelled) }
    }
  }

  note = "from {"s".repeat(64)}, parcel {number}, copy 2"
  noted = with_note("math/{system.decode_file_name(raw)}", note)
  expect is_work_path(noted) and noted.starts_with("math/a") and noted.count("/") == 1
  expect noted.contains(" ({note})")
}
