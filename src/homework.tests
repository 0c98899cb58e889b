// An office whose lessons could fill the stick, while a school waits for room to send homework.
import server/scenarios { read_file, run_command, write_file }
import ./scene { copy_of, kilobytes, parcels_in, visit, with_district }

with scenarios

// Queues new work and takes in arrivals. Either asks the home's disk about its room.
fn catch_up(station: Str) { _ = visit(station, "--space 0") }

// The simulated machine has one disk, so this gives the answer that a stick of this size would.
fn visit_stick(station: Str, capacity: Size, options: Str = "") -> Text {
  if not parcels_in("bag/to-{station}").is_empty() { catch_up(station) }
  used = copy_of("bag").sum(file => file.1.size.round_up(512))
  Disk.free_space.answer_next(:ok(max(capacity - used, 0)))
  visit(station, options)
}

// The courier goes back and forth, and never reaches another school.
fn shuttle_to_chaska(trips: Size, capacity: Size) {
  catch_up("office")
  _ = visit_stick("office", capacity)
  catch_up("chaska")
  for _ in 0..trips {
    for station in ["chaska", "office"] { _ = visit_stick(station, capacity) }
  }
}

test "a closed school's lessons don't keep another's homework out" {
  with_district(() => {
    for number in 0..30 { write_file("office/pisac/{number}", kilobytes(10)) }
    write_file("chaska/office/homework", kilobytes(30))
    shuttle_to_chaska(12, 200_000)
    expect read_file("office/chaska/homework")?.size == 30 * 1024
  })
}

// Returns how many of thirty lessons the sender packs in a stick that has room for seventeen.
fn lessons_packed(sender: Str, recipient: Str, options: Str = "") -> Size {
  for number in 0..30 { write_file("{sender}/{recipient}/{number}", kilobytes(10)) }
  catch_up(sender)
  visit_stick(sender, 200_000, options).count("(in the folder)")
}

fn announce(path: Str) {
  write_file(path, "")
  catch_up(path.cut('/').0)
}

test "half is left only while work is still to come, and only without --space" {
  with_district(() => {
    expect lessons_packed("office", "pisac") == 17
    announce("chaska/office/homework")
    expect lessons_packed("office", "pisac", "--space 1G") == 17
    expect lessons_packed("office", "pisac") == 8
    _ = visit("chaska")
    expect lessons_packed("office", "pisac") == 17
  })
}

test "a station that has one partner uses all the room" {
  with_district(() => {
    announce("office/chaska/lesson")
    expect lessons_packed("chaska", "office") == 17
  })
}

test "only the partners on the route count toward leaving half" {
  with_district(() => {
    expect run_command("add office lares").exit_code == 0
    announce("chaska/office/homework")
    expect lessons_packed("office", "pisac", "--to chaska,pisac") == 8
    expect lessons_packed("office", "pisac", "--to lares,pisac") == 17
    expect lessons_packed("office", "chaska", "--to chaska") == 17
  })
}

test "a school that has two partners uses all the room with --to office" {
  with_district(() => {
    expect run_command("add chaska pisac").exit_code == 0
    announce("office/chaska/lesson")
    expect lessons_packed("chaska", "office") == 8
    expect lessons_packed("chaska", "office", "--to office") == 17
  })
}

test "the room that a corrected route frees is used at that same visit" {
  with_district(() => {
    for school in ["chaska", "pisac"] {
      expect lessons_packed("office", school, "--to {school}") == 17
    }

    _ = visit_stick("office", 200_000, "--to chaska")
    expect parcels_in("bag/to-chaska").size == 17 and parcels_in("bag/to-pisac").is_empty()
  })
}

test "urgent work comes first in the station's half, but stays out of the other" {
  with_district(() => {
    announce("chaska/office/homework")
    write_file("office/pisac/urgent/book", kilobytes(120))
    write_file("office/pisac/urgent/exam", kilobytes(10))
    write_file("office/chaska/lesson", kilobytes(10))
    expect lessons_packed("office", "pisac") == 8
    report = visit_stick("office", 200_000)
    expect report.contains("urgent/book (left behind: no room")
    expect report.contains("urgent/exam (in the folder)")
    expect visit_stick("office", 200_000, "--space 1G").contains("urgent/book (in the folder)")
  })
}

// For a stick of 100,000 bytes.
table Batch | count: Size | size: Size {
  notes     | 200         | 1  // Their blocks fill the stick, though their bytes don't.
  lessons   | 12          | 9000
  book      | 1           | 44_000
  film      | 1           | 80_000
  archive   | 1           | 120_000
}

type School = chaska | pisac | lares
type IsUrgent = Bool
type Backlog = List<(School, Batch, IsUrgent)> where 1 <= it.size <= 3
type HomeworkSize = Int where 10_000 <= it <= 35_000

// The harm, whatever the rule is. One trip tells the office of the homework.
test "homework that fits easily in half the stick arrives, whatever waits for closed schools" (
  backlog: Backlog,
  size: HomeworkSize,
) {
  set_time_limit(120s)
  with_district(() => {
    expect run_command("add office lares").exit_code == 0
    for at, (school, batch, is_urgent) in backlog {
      folder = if is_urgent { "urgent/" } else { "" }
      for number in 0..batch.count {
        write_file("office/{school.name}/{folder}{at}-{number}", "x".repeat(batch.size))
      }
    }

    write_file("chaska/office/homework", "x".repeat(size))
    shuttle_to_chaska(1 + School.all.size, 100_000)
    expect read_file("office/chaska/homework")?.size == size
  })
}
