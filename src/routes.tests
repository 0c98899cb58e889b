// An office that has three schools, and says which of them a folder goes to.
import server/scenarios { CommandResult, read_file, remove_file, run_command, write_file }
import ./scene {
  add_lares, copy_of, deny, files_in, kilobytes, leader, parcels_in, restore, visit, with_district,
}

with scenarios

const schools: List<Text> = ["chaska", "pisac", "lares"]

fn with_three_schools(story: fn()) {
  with_district(() => {
    add_lares()
    write_file("spare/label", "")
    story()
  })
}

fn write_lessons(count: Size) {
  for school in schools {
    for number in 0..count { write_file("office/{school}/{number}", kilobytes(3)) }
  }
}

// Visits the office, and returns the route that its report begins with.
fn route(options: Str = "", folder: Str = "bag") -> Text? {
  report = run_command("visit office {folder} {options}").stdout
  expect report.contains("== office and chaska ==")
  copy (try report.strip_prefix("This folder goes to ")).cut_text(".\n\n").0
}

test "trips to two schools in alternate weeks bring each a lesson every time" {
  with_three_schools(() => {
    write_lessons(12)
    for week in 0..12 {
      school = schools[week % 2]
      expect leader("--to {school}") == school
      _ = visit(school)
    }

    expect schools.map(school => files_in("{school}/office").size) == [6, 6, 0]
  })
}

test "the reports and the status show a route that's given, kept and removed" {
  with_three_schools(() => {
    for path in ["chaska/sums", "pisac/maps", "lares/poem", "lares/song"] {
      write_file("office/{path}.txt", "x".repeat(1000))
    }

    write_file("lares/office/hw.txt", "3/4\n")
    write_file("lares/office/play.txt", "x".repeat(2000))
    packed = "(in the folder)\n"
    left = "(left behind: no room for its 1,000 bytes)\n"
    off_route = "(left behind: not on this route)\n"
    heading = "This folder goes to chaska, lares.\n\n"
    sums = "== office and chaska ==\nNothing arrived.\n"
      + "Owed to chaska, until it confirms (1):\n  #1 sums.txt"
    maps = "\n== office and pisac ==\nNothing arrived.\n"
      + "Owed to pisac, until it confirms (1):\n  #1 maps.txt"
    lares = "\n== office and lares ==\n"
    song_and_play = "Owed to lares, until it confirms (1):\n  #2 song.txt {left}"
      + "Still to come from lares (1):\n  #2 play.txt\n"

    expect visit("office", "--to lares,chaska --space 1500")
      == "{heading}{sums} {left}{maps} {off_route}{lares}Nothing arrived.\n"
        + "Owed to lares, until it confirms (2):\n  #1 poem.txt {packed}  #2 song.txt {left}"
    expect visit("lares", "--space 1500") == """
      == lares and office ==
      Arrived (1):
        #1 poem.txt
      Owed to office, until it confirms (2):
        #1 hw.txt (in the folder)
        #2 play.txt (left behind: no room for its 2,000 bytes)
      Still to come from office (1):
        #2 song.txt

      """
    expect run_command("visit office bag --to pisac,cusco").stderr.contains("cusco")
    expect visit("office", "--space 1500")
      == "{heading}{sums} {packed}{maps} {off_route}{lares}Arrived (1):\n  #1 hw.txt\n"
        + "Confirmed as saved by lares (1):\n  #1 poem.txt\n{song_and_play}"
    expect visit("office", "--to-all --space 1500")
      == "{sums} {left}{maps} {packed}{lares}Nothing arrived.\n{song_and_play}"

    write_file("office/chaska/extra.txt", "extra\n")
    expect run_command("status office") == CommandResult {
      stdout: """
        chaska: 2 owed (1,006 bytes), 0 still to come
        pisac: 1 owed (1,000 bytes), 0 still to come
        lares: 1 owed (1,000 bytes), 1 still to come

        """,
    }
  })
}

test "a route that's refused changes nothing" {
  with_three_schools(() => {
    _ = visit("office", "--to chaska")
    _ = visit("chaska")
    write_lessons(1)
    before = copy_of("office") + copy_of("bag")
    no_partner = "this station has no partner named"
    refusals: List<(Text, Text)> = [
      ("--to ''", "{no_partner} \"\""),
      ("--to pisac,", "{no_partner} \"\""),
      ("--to office", "{no_partner} \"office\""),
      ("--to cusco,pisac,Lares", "{no_partner} \"cusco\" or \"Lares\""),
      ("--to cusco --to pisac", "{no_partner} \"cusco\""),
      ("--to pisac --to-all", "--to and --to-all can't be used together"),
    ]

    for (options, message) in refusals {
      expect run_command("visit office bag {options}")
        == CommandResult { exit_code: 2, stderr: "courier: {message}\n" }
      expect copy_of("office") + copy_of("bag") == before
    }
  })
}

// Each use of --to names one or more schools, by their positions.
type School = Size where it < 3
type Named = List<School> where 1 <= it.size <= 3
type Lists = List<Named> where 1 <= it.size <= 3

test "a route has every school that any --to names, and no other" (lists: Lists) {
  with_three_schools(() => {
    options = lists.map(named => "--to {named.map(at => schools[at]).join(",")}")
    wanted = [0, 1, 2].filter(at => lists.any(named => named.has(at))).map(at => schools[at])
    expect route(options.join(" ")) == wanted.join(", ")
  })
}

test "a route lasts until it's replaced or removed, and gains no partner" {
  with_three_schools(() => {
    expect route("--to lares,pisac,lares,chaska") == "chaska, pisac, lares"
    _ = visit("chaska", "--to office")
    expect run_command("add office calca").exit_code == 0
    write_file("office/calca/lesson", "")
    expect route() == "chaska, pisac, lares" and parcels_in("bag").is_empty()
    expect route("--to calca") == "calca" and route() == "calca"
    expect route("--to chaska --to lares") == "chaska, lares"
    expect route("--to-all") is none and route() is none
    expect visit("chaska").starts_with("This folder goes to office.\n\n")
  })
}

test "a new, emptied or older folder has no route, even if it has a bad spot" {
  with_three_schools(() => {
    _ = route("--to chaska")
    older = copy_of("bag")
    _ = route()
    kind = each("new", "older", "emptied")
    if kind != "new" {
      restore("spare", older.filter(file => not file.0.starts_with("to-lares")))
    }

    if kind == "emptied" { restore("spare", []) }
    if each(false, true) { write_file("spare/to-lares", "in a folder's place") }
    expect route(folder: "spare") is none and route() == "chaska"
  })
}

test "a partner that's off the route gets a receipt but no parcel, and loses no work" {
  with_three_schools(() => {
    write_file("office/pisac/plan", "first")
    write_file("pisac/office/essay", "once upon a time")
    _ = visit("pisac", folder: "spare")
    _ = visit("office")
    restore("bag/to-office", copy_of("spare/to-office"))
    write_file("bag/to-chaska/from-lares/theirs.parcel", "")
    write_file("office/pisac/plan", "second")

    expect visit("office", "--to lares").count("plan (left behind: not on this route)") == 2
    expect parcels_in("bag") == ["bag/to-chaska/from-lares/theirs.parcel"]
    expect read_file("office/pisac/essay") == "once upon a time"
    expect visit("pisac")
      .contains("saved by office (1):\n  #1 essay\nStill to come from office (2)")
    _ = visit("office", "--to pisac")
    expect visit("pisac").contains("Arrived (2)")
  })
}

test "changing the route moves nobody, and a trip moves the school that led it" {
  with_three_schools(() => {
    write_lessons(2)
    expect leader() == "pisac" and leader("--to chaska") == "chaska"
    expect leader("--to-all") == "pisac" and leader("--to chaska,lares") == "lares"
    for school in ["pisac", "chaska", "lares"] {
      _ = visit("lares")
      expect leader("--to-all") == school
    }
  })
}

test "a change of route that changes the lead passes one" {
  with_three_schools(() => {
    write_lessons(1)
    expect leader() == "pisac" and leader("--to lares") == "lares"
    expect leader(folder: "spare") == "chaska"
    expect leader("--to chaska,lares") == "lares"
    restore("spare", [])
    expect leader(folder: "spare") == "pisac"
  })
}

test "a folder that's emptied weekly loses its line, which can shut a school out" {
  with_three_schools(() => {
    write_lessons(6)
    is_emptied = each(false, true)
    for week in 0..12 {
      if is_emptied { restore("bag", []) }
      _ = visit(leader(if week % 2 == 0 { "--to lares" } else { "--to chaska,pisac" }))
    }

    expect files_in("pisac/office").size == if is_emptied { 0 } else { 3 }
  })
}

test "a visit that's cut off leaves the old route or the new one, and costs no turn" {
  set_time_limit(120s)
  with_three_schools(() => {
    write_lessons(1)
    expect leader("--to chaska,pisac") == "pisac"
    _ = visit("lares")
    _ = simulate(() => run_command("visit office bag --to lares"))
    expect route() is some("chaska, pisac") | some("lares")
    expect leader("--to chaska,lares") == "lares"
  })
}

test "a trip moves just the school that led it, even if the next route's visit is cut off" {
  set_time_limit(120s)
  with_three_schools(() => {
    write_lessons(1)
    expect leader("--to chaska,pisac") == "pisac"
    _ = visit("lares")

    // No read fails here, since a trip whose only sign can't be read looks like no trip.
    _ = simulate(except: [:error], () => run_command("visit office bag --to lares"))
    expect leader("--to-all") == "lares" and leader("--to chaska,pisac") == "chaska"
  })
}

test "a trip that a failed read hides isn't counted against the next route's lead" {
  with_three_schools(() => {
    write_lessons(1)
    expect leader("--to chaska,pisac") == "pisac"
    _ = visit("lares")
    deny(["bag/to-office/from-lares/receipt"])
    expect route("--to chaska,lares") == "chaska, lares"
    deny([])
    expect leader() == "lares"
  })
}

test "a route outlasts a visit that's cut off while it replaces the folder's only receipt" {
  set_time_limit(120s)
  with_three_schools(() => {
    _ = route("--to pisac")
    for school in schools[1..] { remove_file("bag/to-{school}/from-office/receipt") }

    // No read fails here, since a visit that can't read that receipt can't tell which folder it
    // has.
    _ = simulate(except: [:error], () => run_command("visit office bag"))
    expect route() == "pisac"
  })
}

test "a new folder doesn't get the route of another whose first visit was cut off" {
  set_time_limit(120s)
  with_three_schools(() => {
    _ = simulate(() => run_command("visit office bag --to lares"))
    expect route(folder: "spare") is none
  })
}
