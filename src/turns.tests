// Stories of an office that has more lessons than the courier has room for.
import codec
import server/scenarios {
  CommandResult, main_host, read_file_bytes, remove_file, run_command, write_file,
}
import ./old_records { unstamped_profile, unstamped_receipt, write_hex }
import ./scene {
  add_lares, damage, files_in, kilobytes, leader, recipient_in, room_taken, set_free_space, visit,
  with_district,
}

with scenarios

// There's room for one lesson.
const space = "--space 5K"

// Adds a lesson for each school for twelve weeks, and returns how many each of them got.
fn term(schools: [Str], visits_a_week: Size) -> List<Size> {
  for week in 1..=12 {
    for school in schools { write_file("office/{school}/week {week}", kilobytes(3)) }
    for _ in 0..visits_a_week { _ = run_command("visit office bag {space}") }
    for school in schools { _ = visit(school) }
  }

  schools.map(school => files_in("{school}/office").size)
}

test "two visits a week shut no school out" {
  with_district(() => { expect term(["chaska", "pisac"], 2) == [6, 6] })
}

test "three visits a week shut none of three schools out" {
  with_district(() => {
    add_lares()
    expect term(["chaska", "pisac", "lares"], 3) == [4, 4, 4]
  })
}

test "a film that's larger than the room doesn't shut its school out" {
  with_district(() => {
    write_file("office/chaska/a film", kilobytes(20))
    expect term(["chaska", "pisac"], 1) == [6, 6]
    expect visit("office", space).contains("#1 a film (left behind: no room for its 20,480 bytes)")
  })
}

test "a stick for each school shuts neither out" {
  with_district(() => {
    schools: List<Text> = ["chaska", "pisac"]
    for school in schools { write_file("{school}-stick/label", school) }
    for week in 1..=12 {
      for school in schools { write_file("office/{school}/week {week}", kilobytes(3)) }
      for school in schools { _ = visit("office", space, "{school}-stick") }
      for school in schools { _ = visit(school, folder: "{school}-stick") }
    }

    expect schools.map(school => files_in("{school}/office").size) == [6, 6]
  })
}

test "the reports show a lead that passes once for each trip, and a film that takes no turn" {
  with_district(() => {
    write_file("office/chaska/a-film.txt", "x".repeat(3000))
    for path in ["chaska/b-lesson.txt", "pisac/week1.txt", "pisac/week2.txt"] {
      write_file("office/{path}", "x".repeat(1000))
    }

    packed = "(in the folder)"
    left = "(left behind: no room for its 1,000 bytes)"
    chaska = """
      == office and chaska ==
      Nothing arrived.
      Owed to chaska, until it confirms (2):
        #1 a-film.txt (left behind: no room for its 3,000 bytes)
        #2 b-lesson.txt
      """
    pisac = "\n\n== office and pisac ==\nNothing arrived.\n"
    both_weeks = "Owed to pisac, until it confirms (2):\n  #1 week1.txt {packed}\n  #2 week2.txt"
    confirmed = "Confirmed as saved by pisac (1):\n  #1 week1.txt\n"
    week_2 = "Owed to pisac, until it confirms (1):\n  #2 week2.txt"

    expect visit("office", "--space 2700") == "{chaska} {packed}{pisac}{both_weeks} {left}\n"
    expect visit("office", "--space 1500") == "{chaska} {left}{pisac}{both_weeks} {left}\n"
    expect visit("pisac") == """
      == pisac and office ==
      Arrived (1):
        #1 week1.txt
      Still to come from office (1):
        #2 week2.txt

      """
    expect visit("office", "--space 1500") == "{chaska} {packed}{pisac}{confirmed}{week_2} {left}\n"
    expect visit("office", "--space 1500") == "{chaska} {packed}{pisac}{week_2} {left}\n"
    write_file("spare/label.txt", "spare")
    expect run_command("visit office spare --space 1500")
      == CommandResult { stdout: "{chaska} {left}{pisac}{week_2} {packed}\n" }
  })
}

// No lesson leaves room for another, and a school that gets one is still owed one.
fn write_lessons() {
  for path in ["chaska/1", "chaska/2", "pisac/1", "pisac/2"] {
    write_file("office/{path}", kilobytes(3))
  }
}

// Like `leader`, for a visit that may report damage.
fn leader_despite_damage() -> Text {
  _ = run_command("visit office bag {space}")
  recipient_in("bag")
}

test "a visit that's cut off while it tries the disk's limit leaves nothing behind" {
  set_time_limit(120s)
  with_district(() => {
    write_file("office/chaska/0 film", kilobytes(4))
    write_lessons()
    _ = visit("office", "--space 0")
    main_host().edit_disk((edit disk) => disk.max_file_size = 3500)
    _ = simulate(() => run_command("visit office bag --space 7K"))

    // The film fits in the room, but not beside Pisac's lesson, so it's never packed.
    report = visit("office", "--space 7K")
    expect report.contains("no room for its 4,096 bytes)\n  #2 1 (in the folder)")
    expect files_in("bag/to-chaska").size == 2 and files_in("bag/to-pisac").size == 2
  })
}

test "a visit that's cut off, and then made again, costs no school its turn" {
  set_time_limit(120s)
  is_repeat = each(false, true)
  with_district(() => {
    write_lessons()
    expect leader() == "pisac"
    _ = visit("chaska")
    if is_repeat { expect leader() == "chaska" }
    _ = simulate(() => run_command("visit office bag {space}"))
    expect leader() == "chaska"
  })
}

test "the lead passes after a trip, even if the visit before it was cut off" {
  set_time_limit(120s)
  with_district(() => {
    write_lessons()
    expect leader() == "pisac"
    _ = simulate(() => run_command("visit office bag {space}"))
    _ = run_command("visit chaska bag")
    expect leader() == "chaska"
  })
}

test "a visit shows even if its receipt is damaged, or it took a parcel and left no receipt" {
  with_district(() => {
    write_lessons()
    expect leader() == "pisac"
    _ = visit("pisac")
    receipt = "bag/to-office/from-pisac/receipt"
    match each(0..3) {
      0 => damage(receipt, 30)
      1 => damage(receipt, -1)
      else => remove_file(receipt)
    }

    expect leader_despite_damage() == "chaska"
    expect leader() == "chaska"
  })
}

test "a partner whose records are damaged doesn't move the lead" {
  with_district(() => {
    add_lares()
    write_lessons()
    write_file("office/lares/lesson", kilobytes(3))
    expect leader() == "pisac"
    damage("office/.courier/partners/chaska/ledger", 0)
    expect leader_despite_damage() == "pisac"
  })
}

// Visits the office with a disk that says it's this large, and that stores files in whole blocks.
// Before that, the home's disk is asked about its room, once for each new file.
fn visit_with_disk_of(capacity: Size, new_files: Size = 0) -> Text {
  for _ in 0..new_files { Disk.free_space.answer_next(:ok(1 << 30)) }
  Disk.free_space.answer_next(:ok(capacity - room_taken(512)))
  visit("office")
}

test "visiting again leaves the same parcels on a disk that's just large enough" {
  with_district(() => {
    write_file("office/chaska/lesson", kilobytes(100))
    capacity = 109_400 + 50 * each(0..20)
    first = visit_with_disk_of(capacity, new_files: 1)
    expect visit_with_disk_of(capacity) == first
  })
}

test "the blocks that an unreached school's small files take still count as room" {
  with_district(() => {
    for number in 0..150 { write_file("office/pisac/{number}", "a note") }
    _ = visit_with_disk_of(150_000, new_files: 150)
    write_file("office/chaska/lesson", kilobytes(100))
    _ = visit("chaska")
    expect visit_with_disk_of(150_000, new_files: 1).contains("#1 lesson (in the folder)")
  })
}

test "on a disk that holds less than it says, the lead's parcel comes before one that's there" {
  with_district(() => {
    for school in ["chaska", "pisac"] { write_file("office/{school}/{school}", kilobytes(100)) }
    _ = visit("office", "--space 150K")
    _ = visit("chaska")
    set_free_space(50_000)
    expect visit_with_disk_of(300_000).contains("#1 chaska (in the folder)")
  })
}

test "an older program's home goes on in its order, and its visits to the folder show" {
  with_district(() => {
    write_hex("office/.courier/station", unstamped_profile)
    write_lessons()
    for school in ["chaska", "pisac", "chaska"] {
      write_hex("bag/to-office/from-pisac/receipt", unstamped_receipt)
      _ = visit("office", space)
      expect leader() == school
    }
  })
}

test "a receipt begins with all that an older program reads" {
  with_district(() => {
    _ = visit("pisac")
    written = read_file_bytes("bag/to-office/from-pisac/receipt") else panic("it was packed")
    expect codec.hex(written).starts_with(unstamped_receipt)
  })
}
