// Work below `urgent/`, which skips the backlog when space is short.
import server/scenarios {
  CommandResult, read_file, read_file_bytes, remove_file, run_command, write_file,
}
import ./scene { damage, files_in, parcels_in, set_free_space, visit, with_district, with_machine }

with scenarios

fn write(path: Str, size: Size = 1000) { write_file(path, path.pad_end(size)) }

// Leaves a file that the office has queued with no sound copy.
fn spoil(path: Str) {
  for queued in files_in("office/.courier") {
    if read_file_bytes(queued) == read_file_bytes(path) { damage(queued, 0) }
  }

  remove_file(path)
}

// The option for this many files of the usual size, up to five, with their labels.
fn room_for(count: Size) -> Text { "--space {count * 1000 + 900}" }

// Visits the office, and returns the paths of the files in the folder, in the report's order.
fn packed(options: Str) -> List<Text> {
  report = visit("office", options)
  paths = report.lines()
    .filter_map(line => copy try (try line.strip_suffix(" (in the folder)")).trim().cut(' ').1)
  expect parcels_in("bag").size == paths.size
  paths
}

fn expect_output(command: Str, output: Str) {
  expect run_command(command) == CommandResult { stdout: "{output}\n" }
}

test "an exam takes the place of a lesson that's in the folder, and arrives on the first trip" {
  with_district(() => {
    for number in 0..10 { write("office/chaska/{number}") }
    expect packed(room_for(2)) == ["0", "1"]
    write("office/chaska/urgent/exam")
    expect packed(room_for(2)) == ["0", "urgent/exam"]
    _ = visit("chaska")
    expect read_file("chaska/office/urgent/exam") == read_file("office/chaska/urgent/exam")
  })
}

test "each kind takes its own turns from the lead, behind the lead's oldest parcel" {
  with_district(() => {
    for name in ["c1", "c2", "urgent/c3"] { write("office/chaska/{name}") }
    for name in ["p1", "p2", "urgent/p3", "urgent/p4"] { write("office/pisac/{name}") }
    ranking: List<Text> = ["p1", "urgent/p3", "urgent/c3", "urgent/p4", "c1"]
    for count in 1..=ranking.size {
      expect packed(room_for(count)).sorted() == ranking[..count].sorted()
    }
  })
}

test "no lesson passes urgent work if the lead has nothing, or its oldest is urgent" {
  with_district(() => {
    for name in ["c1", "urgent/c2"] { write("office/chaska/{name}") }
    expect packed(room_for(1)) == ["urgent/c2"]
    for name in ["urgent/p1", "week"] { write("office/pisac/{name}") }
    expect packed(room_for(2)) == ["urgent/c2", "urgent/p1"]
    expect packed(room_for(3)) == ["urgent/c2", "urgent/p1", "week"]
  })
}

test "urgent work for a school that's never reached doesn't shut another out" {
  with_district(() => {
    for number in 0..5 {
      write("office/pisac/urgent/{number}")
      write("office/chaska/{number}")
    }

    for trip in 1..=6 {
      _ = visit("office", room_for(2))
      _ = visit("chaska")
      expect files_in("chaska/office").size == trip / 2
    }
  })
}

test "urgent work that keeps coming doesn't hold up its own school's lessons for good" {
  with_district(() => {
    for number in 0..3 { write("office/chaska/{number}") }
    for week in 0..3 {
      for name in ["a", "b"] { write("office/chaska/urgent/{week}{name}") }
      _ = visit("office", "{room_for(2)} --to chaska")
      _ = visit("chaska")
      expect read_file("chaska/office/{week}") is not none
      expect files_in("chaska/office/urgent").size == week + 1
    }
  })
}

test "an urgent parcel that can't travel uses up no urgent turn" {
  with_district(() => {
    write("office/pisac/lesson")
    write("office/pisac/urgent/a", each(1000, 2000, 9000))
    write("office/pisac/urgent/b")
    write("office/chaska/urgent/c")
    _ = visit("office", "--space 0")
    spoil("office/pisac/urgent/a")
    report = run_command("visit office bag {room_for(2)}").stdout
    expect report.contains("urgent/b (in the folder)") and parcels_in("bag").size == 2
  })
}

test "on a disk that holds less than it says, a lesson that's there gives way to urgent work" {
  with_district(() => {
    write("office/chaska/lesson", 100_000)
    write("office/chaska/urgent/exam", 110_000)
    expect packed("--space 105000") == ["lesson"]
    set_free_space(50_000)
    Disk.free_space.answer_next(:ok(200_000))
    expect packed("") == ["urgent/exam"]
  })
}

test "with room for everything, urgent work doesn't change the order of the problems" {
  with_district(() => {
    paths = ["pisac/a", "chaska/urgent/b", "pisac/urgent/c", "chaska/week", "pisac/year"]
    for path in paths { write("office/{path}") }
    _ = visit("office", "--space 0")
    for path in paths { spoil("office/{path}") }
    expect run_command("visit office bag").stdout.cut_text("Problems (5):\n").1 == """
        Couldn't pack #1 a for pisac: its queued copy is damaged.
        Couldn't pack #1 urgent/b for chaska: its queued copy is damaged.
        Couldn't pack #2 urgent/c for pisac: its queued copy is damaged.
        Couldn't pack #2 week for chaska: its queued copy is damaged.
        Couldn't pack #3 year for pisac: its queued copy is damaged.

      """
  })
}

test "the reports show which files are urgent, and that those go first at both ends" {
  with_machine(() => {
    write_file("stick/label.txt", "courier\n")
    expect_output(
      "init district office chaska pisac",
      """
        office shares district/chaska with chaska.
        office shares district/pisac with pisac.
        """,
    )

    write("district/chaska/lesson1.txt")
    write("district/chaska/lesson2.txt")
    write("district/chaska/urgent/exam.txt")
    write_file("district/pisac/hello.txt", "hello\n")
    write("district/pisac/lesson1.txt")
    expect_output(
      "visit district stick --space 1900",
      """
        == office and chaska ==
        Nothing arrived.
        Owed to chaska, until it confirms (3):
          #1 lesson1.txt (left behind: no room for its 1,000 bytes)
          #2 lesson2.txt (left behind: no room for its 1,000 bytes)
          #3 urgent/exam.txt (in the folder)

        == office and pisac ==
        Nothing arrived.
        Owed to pisac, until it confirms (2):
          #1 hello.txt (in the folder)
          #2 lesson1.txt (left behind: no room for its 1,000 bytes)
        """,
    )

    write("district/chaska/urgent/june/dates.txt")
    write("district/pisac/urgent/exam.txt")
    expect_output(
      "visit district stick --space 2900",
      """
        == office and chaska ==
        Nothing arrived.
        Owed to chaska, until it confirms (4):
          #1 lesson1.txt (left behind: no room for its 1,000 bytes)
          #2 lesson2.txt (left behind: no room for its 1,000 bytes)
          #3 urgent/exam.txt (in the folder)
          #4 urgent/june/dates.txt (left behind: no room for its 1,000 bytes)

        == office and pisac ==
        Nothing arrived.
        Owed to pisac, until it confirms (3):
          #1 hello.txt (in the folder)
          #2 lesson1.txt (left behind: no room for its 1,000 bytes)
          #3 urgent/exam.txt (in the folder)
        """,
    )

    write("district/chaska/Urgent/a.txt")
    write("district/chaska/math/urgent/a.txt")
    write("district/chaska/urgent/film.txt", 6000)
    expect_output(
      "visit district stick --space 4900 --to chaska",
      """
        This folder goes to chaska.

        == office and chaska ==
        Nothing arrived.
        Owed to chaska, until it confirms (7):
          #1 lesson1.txt (in the folder)
          #2 lesson2.txt (in the folder)
          #3 urgent/exam.txt (in the folder)
          #4 urgent/june/dates.txt (in the folder)
          #5 Urgent/a.txt (left behind: no room for its 1,000 bytes)
          #6 math/urgent/a.txt (left behind: no room for its 1,000 bytes)
          #7 urgent/film.txt (left behind: no room for its 6,000 bytes)

        == office and pisac ==
        Nothing arrived.
        Owed to pisac, until it confirms (3):
          #1 hello.txt (left behind: not on this route)
          #2 lesson1.txt (left behind: not on this route)
          #3 urgent/exam.txt (left behind: not on this route)
        """,
    )

    expect_output(
      "status district",
      """
        chaska: 7 owed (12,000 bytes), 0 still to come
        pisac: 3 owed (2,006 bytes), 0 still to come
        """,
    )

    expect_output(
      "init school chaska office",
      """
        chaska shares school/office with office.
        """,
    )

    write("school/office/ana.txt")
    write("school/office/beto.txt")
    write("school/office/urgent/june/roof.txt")
    expect_output(
      "visit school stick --space 2500",
      """
        == chaska and office ==
        Arrived (4):
          #1 lesson1.txt
          #2 lesson2.txt
          #3 urgent/exam.txt
          #4 urgent/june/dates.txt
        Owed to office, until it confirms (3):
          #1 ana.txt (in the folder)
          #2 beto.txt (left behind: no room for its 1,000 bytes)
          #3 urgent/june/roof.txt (in the folder)
        Still to come from office (3):
          #5 Urgent/a.txt
          #6 math/urgent/a.txt
          #7 urgent/film.txt
        """,
    )
  })
}
