import io
import server/scenarios { CommandResult, remove_file, run_command, write_file }
import ./cuts { kill_anywhere, last_operation }
import ./scene { copy_of, damage, deny, files_in, listing, set_free_space, visit, with_district }

with scenarios

// Asks for the office's status, which has to change nothing.
fn ask() -> CommandResult {
  before = copy_of("office")
  result = run_command("status office")
  expect copy_of("office") == before
  result
}

const idle_pisac = "pisac: 0 owed (0 bytes), 0 still to come\n"

test "a change is counted beside its queued version, and isn't queued" {
  with_district(() => {
    write_file("office/chaska/plan", "a")
    _ = visit("office")
    expect ask()
      == CommandResult { stdout: "chaska: 1 owed (1 bytes), 0 still to come\n{idle_pisac}" }
    write_file("office/chaska/plan", "draft")
    write_file("office/chaska/math/answers", "42")
    write_file("office/chaska/.hidden", "x")
    expect ask().stdout == "chaska: 3 owed (8 bytes), 0 still to come\n{idle_pisac}"

    write_file("office/chaska/plan", "a")
    remove_file("office/chaska/math/answers")
    for station in ["office", "chaska"] { _ = visit(station) }
    expect listing("chaska/office") == ["plan: a"]
  })
}

test "problems come afterwards, just as a visit lists them" {
  with_district(() => {
    expect run_command("add office lares").exit_code == 0
    io.remove_tree("office/lares")
    write_file("office/lares", "in a folder's place")
    damage("office/.courier/partners/pisac/ledger", 0)
    for name in ["lesson", "locked/a"] { write_file("office/chaska/{name}", "sums") }
    video = io.open_to_write("office/chaska/video")
    deny(["office/chaska/locked/a"])

    asked = run_command("status office")
    (_, some(problems)) =
      run_command("visit office bag").stdout.cut_text("\nProblems") else panic("there are some")
    video.close()
    expect problems.contains("open for writing") and problems.contains("is damaged")
    expect asked == CommandResult {
      exit_code: 1,
      stdout: "chaska: 1 owed (4 bytes), 0 still to come\n\nProblems{problems}",
    }
  })
}

test "a shared folder that can't be listed still has its line" {
  with_district(() => {
    write_file("office/chaska/secret", "sums")
    _ = visit("office")
    deny(["office/chaska/secret"])
    expect run_command("status office") == CommandResult {
      exit_code: 1,
      stdout: "chaska: 1 owed (4 bytes), 0 still to come\n{idle_pisac}\nProblems (1):\n"
        + "  Couldn't finish trading with chaska: office/chaska: access is denied.\n",
    }
  })
}

test "a shared folder that was removed has no new work, and stays removed" {
  with_district(() => {
    io.remove_tree("office/chaska")
    expect ask()
      == CommandResult { stdout: "chaska: 0 owed (0 bytes), 0 still to come\n{idle_pisac}" }
    expect not io.exists("office/chaska")
  })
}

test "new work is counted in a home that has no room to queue it" {
  with_district(() => {
    write_file("office/chaska/lesson", "sums")
    set_free_space(0)
    expect ask()
      == CommandResult { stdout: "chaska: 1 owed (4 bytes), 0 still to come\n{idle_pisac}" }
  })
}

test "a status needs a station" {
  with_district(() => {
    expect run_command("status bag") == CommandResult {
      exit_code: 2,
      stderr: "courier: \"bag\" isn't a station. Set it up with `courier init`\n",
    }
  })
}

// Leaves the office with an arrival of each kind still to come, and all of them in the bag.
fn send_homework() {
  write_file("chaska/office/update", "old")
  for station in ["chaska", "office"] { _ = visit(station) }
  for name in ["twice", "math"] { write_file("chaska/office/{name}", "first") }
  _ = visit("chaska", "--space 0")
  remove_file("chaska/office/math")
  for name in ["update", "same", "conflict", "twice", "math/sums"] {
    write_file("chaska/office/{name}", "by Chaska")
  }

  write_file("office/chaska/same", "by Chaska")
  write_file("office/chaska/conflict", "mine")
  _ = visit("chaska", "--space 0")
  for station in ["office", "chaska"] { _ = visit(station) }
}

// The status's first line, going by a visit to an empty folder.
fn line_from_a_visit() -> Text {
  write_file("empty/label", "")
  report = run_command("visit office empty").stdout
  owed = count_after(report, "Owed to chaska, until it confirms (")
  size = copy_of("office/.courier/partners/chaska/queue").sum(file => file.1.size)
  "chaska: {owed} owed ({size} bytes), {count_after(report, "to come from chaska (")} still to come"
}

fn count_after(report: Str, heading: Str) -> Text {
  rest = report.cut_text(heading).1 else return "0"
  copy rest.cut(')').0
}

type Meddling = nothing | edits | reverts | opens | removes | decay

// Returns the files that are left open for writing.
fn meddle(meddling: Meddling) -> List<io.File> {
  top: Path = "."
  var opened = List<io.File>()
  for path in files_in("office/chaska") + files_in("office/earlier_versions") {
    match meddling {
      :edits => write_file(path, "edited since then")
      :reverts => write_file(path, "old")
      :opens => opened.push(io.open_to_write(top.inside(path) else panic("it's below")))
      :removes => remove_file(path)
      :nothing | :decay => {}
    }
  }

  if meddling is :decay {
    for path in files_in("office/.courier/partners/chaska/incoming") { write_file(path, "?") }
  }

  opened
}

test "after a kill, the counts are those of a visit, whatever is done to the files since" {
  meddling = each(Meddling.all)
  set_time_limit(120s)
  run_as_written()
  with_district(() => {
    send_homework()

    // A move takes more operations than this, so a kill comes between any two.
    _ = kill_anywhere("visit office bag", last: 2 * last_operation, step: 6)
    opened = meddle(meddling)
    expect ask().stdout.lines()[0] == line_from_a_visit()
    for file in take opened { file.close() }
  })
}
