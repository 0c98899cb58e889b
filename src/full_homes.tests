// A station whose own disk has too little room for all that it has to copy.
import server/scenarios { remove_file, run_command, write_file }
import ./scene {
  copy_of, files_in, kilobytes, parcels_in, restore, set_free_space, visit, with_district,
}

with scenarios

// They come to 1,600 KB.
fn write_lessons() {
  for number in 0..80 { write_file("office/chaska/{number}", kilobytes(20)) }
}

// There's room for all but ten of the lessons.
const free = 70 * 20 * 1024 + 2000

test "a school whose disk can't hold all the lessons gets some, and still sends homework" {
  with_district(() => {
    write_lessons()
    _ = visit("office")
    set_free_space(free)
    expect run_command("visit chaska bag").stdout.contains("the disk is full")
    write_file("chaska/office/essay", "once upon a time")
    expect run_command("visit chaska bag").stdout.contains("#1 essay (in the folder)")
    expect files_in("chaska/office").size > 1
  })
}

test "an office whose disk can't hold copies of all the lessons sends some" {
  with_district(() => {
    write_lessons()
    set_free_space(free)
    expect run_command("visit office bag").stdout.contains("the disk is full")
    expect not parcels_in("bag").is_empty()
  })
}

fn size_of(home: Str) -> Int { copy_of(home).sum(file => file.1.size) }

// Visits a station whose home has a disk of its own, of this size. It may have no room for a copy,
// but it always has some for its records. The bag is on the simulated disk too, so it gets less.
fn visit_within(station: Str, capacity: Int) -> Text {
  set_free_space(capacity - size_of(station))
  result = run_command("visit {station} bag --space 500K")
  set_free_space(1 << 30)
  expect result.stderr.is_empty()
  for line in result.stdout.lines().filter(line => line.contains("Couldn't")) {
    expect line.starts_with("  Couldn't queue") or line.starts_with("  Couldn't unpack")
  }

  result.stdout
}

// Makes trips until all the office's files have reached Chaska, whose teacher takes them away. Each
// home has this much room to begin with, and every trip has to bring something.
fn expect_to_trickle_through(at_office: Int, at_chaska: Int) {
  office_capacity = size_of("office") + at_office
  chaska_capacity = size_of("chaska") + at_chaska
  var to_come = copy_of("office/chaska")
  while not to_come.is_empty() {
    _ = visit_within("office", office_capacity)
    _ = visit_within("chaska", chaska_capacity)
    arrived = copy_of("chaska/office")
    expect not arrived.is_empty()
    for file in arrived {
      expect to_come.has(file)
      to_come.retain(other => other.0 != file.0)
      remove_file("chaska/office/{file.0}")
    }
  }
}

type Room = Int where 1_200_000 <= it <= 1_700_000
type LessonSize = Int where 10_000 <= it <= 60_000

// The harm, whatever the sizes are.
test "homes with little room take in and send everything, some on each trip" (
  at_office: Room,
  at_chaska: Room,
  size: LessonSize,
) {
  set_time_limit(120s)
  with_district(() => {
    for number in 0..1_800_000 / size { write_file("office/chaska/{number}", "x".repeat(size)) }
    expect_to_trickle_through(at_office, at_chaska)
  })
}

// These files are empty, but their names make a ledger of about 1,500 KB.
fn write_long_names(school: Str) {
  folder = "{"f".repeat(250)}/".repeat(7)
  for number in 0..400 { write_file("office/{school}/{folder}{number}", "") }
}

test "a home whose records would take more room than the files keeps trading" {
  set_time_limit(120s)
  with_district(() => {
    write_long_names("chaska")
    station = each("office", "chaska")
    if station == "chaska" { _ = visit("office") }
    capacity = size_of(station) + 2_700_000
    for _ in 0..2 { _ = visit_within(station, capacity) }
    expect not parcels_in("bag").is_empty()
    expect station == "office" or not files_in("chaska/office").is_empty()
  })
}

test "one school's lessons leave room for another's records" {
  set_time_limit(120s)
  with_district(() => {
    write_long_names("pisac")
    _ = visit("office", "--space 0")
    write_lessons()
    expect visit_within("office", size_of("office") + 2_900_000).contains("#1 0 (in the folder)")
  })
}

test "lessons leave room for all that's remembered of many folders" {
  set_time_limit(120s)
  run_as_written()
  with_district(() => {
    // Each folder's record names these senders, so fifty come to about 1,400 KB.
    for number in 0..400 {
      write_file("bag/to-office/from-{number.zero_pad(64)}/note", "")
    }

    for _ in 0..50 {
      for school in ["chaska", "pisac"] { restore("bag/to-{school}", []) }
      _ = run_command("visit office bag")
    }

    write_lessons()
    expect visit_within("office", size_of("office") + 2_900_000).contains("#1 0 (in the folder)")
  })
}
