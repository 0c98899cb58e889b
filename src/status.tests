import io
import server/scenarios { CommandResult, main_host, remove_file, run_command, write_file }
import ./main
import ./scene { copy_of, damage, listing, set_up_district, visit }

with scenarios

fn with_district(story: fn()) {
  scenarios.run(main.main, autostart: false, () => {
    set_up_district()
    story()
  })
}

// Asks for the office's status, which has to change nothing.
fn ask() -> CommandResult {
  before = copy_of("office")
  result = run_command("status office")
  expect copy_of("office") == before
  result
}

const idle_pisac = "pisac: 0 owed (0 bytes), 0 still to come\n"

test "a change is counted beside its queued version, and isn't queued" {
  with_district(() => {
    write_file("office/chaska/plan", "a")
    _ = visit("office")
    expect ask()
      == CommandResult { stdout: "chaska: 1 owed (1 bytes), 0 still to come\n{idle_pisac}" }
    write_file("office/chaska/plan", "draft")
    write_file("office/chaska/math/answers", "42")
    write_file("office/chaska/.hidden", "x")
    expect ask().stdout == "chaska: 3 owed (8 bytes), 0 still to come\n{idle_pisac}"

    write_file("office/chaska/plan", "a")
    remove_file("office/chaska/math/answers")
    for station in ["office", "chaska"] { _ = visit(station) }
    expect listing("chaska/office") == ["plan: a"]
  })
}

test "problems come afterwards, just as a visit lists them" {
  with_district(() => {
    expect run_command("add office lares").exit_code == 0
    io.remove_tree("office/lares")
    write_file("office/lares", "in a folder's place")
    damage("office/.courier/partners/pisac/ledger", 0)
    for name in ["lesson", "locked/a"] { write_file("office/chaska/{name}", "sums") }
    video = io.open_to_write("office/chaska/video")
    main_host().edit_disk((edit disk) => disk.denied = ["office/chaska/locked/a"])

    asked = run_command("status office")
    (_, some(problems)) =
      run_command("visit office bag").stdout.cut_text("\nProblems") else panic("there are some")
    video.close()
    expect problems.contains("open for writing") and problems.contains("is damaged")
    expect asked == CommandResult {
      exit_code: 1,
      stdout: "chaska: 1 owed (4 bytes), 0 still to come\n\nProblems{problems}",
    }
  })
}

test "a shared folder that can't be listed still has its line" {
  with_district(() => {
    write_file("office/chaska/secret", "sums")
    _ = visit("office")
    main_host().edit_disk((edit disk) => disk.denied = ["office/chaska/secret"])
    expect run_command("status office") == CommandResult {
      exit_code: 1,
      stdout: "chaska: 1 owed (4 bytes), 0 still to come\n{idle_pisac}\nProblems (1):\n"
        + "  Couldn't finish trading with chaska: office/chaska: access is denied.\n",
    }
  })
}

test "a shared folder that was removed has no new work, and stays removed" {
  with_district(() => {
    io.remove_tree("office/chaska")
    expect ask()
      == CommandResult { stdout: "chaska: 0 owed (0 bytes), 0 still to come\n{idle_pisac}" }
    expect not io.exists("office/chaska")
  })
}

test "new work is counted in a home that has no room to queue it" {
  with_district(() => {
    write_file("office/chaska/lesson", "sums")
    main_host().edit_disk((edit disk) => disk.free_bytes = 0)
    expect ask()
      == CommandResult { stdout: "chaska: 1 owed (4 bytes), 0 still to come\n{idle_pisac}" }
  })
}

test "a status needs a station" {
  with_district(() => {
    expect run_command("status bag") == CommandResult {
      exit_code: 2,
      stderr: "courier: \"bag\" isn't a station. Set it up with `courier init`\n",
    }
  })
}
