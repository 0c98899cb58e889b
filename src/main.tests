// These tests run the real main on a simulated machine.
import server/scenarios { CommandResult, run_command, write_file }

with scenarios

fn with_tool(scene: fn()) { scenarios.run(main, autostart: false, scene) }

fn refusal(message: Str) -> CommandResult {
  CommandResult { exit_code: 2, stderr: "courier: {message}\n" }
}

test "a station is set up once, and gains partners later" {
  with_tool(() => {
    expect run_command("init office office chaska")
      == CommandResult { stdout: "office shares office/chaska with chaska.\n" }
    expect run_command("init office other chaska") == refusal(`"office" is already a station`)
    expect run_command("add office pisac chaska").stdout
      == "office shares office/chaska with chaska.\noffice shares office/pisac with pisac.\n"
  })
}

test "bad names and homes are refused" {
  with_tool(() => {
    expect run_command("init a Chaska office").stderr.contains("lower-case letters")
    expect run_command("init a chaska chaska") == refusal("a station can't be its own partner")
    write_file("b/notes", "")
    expect run_command("add b office")
      == refusal("\"b\" isn't a station. Set it up with `courier init`")
    write_file("b/.courier/station", "scribble")
    expect run_command("add b office") == refusal(`"b/.courier/station" is damaged`)
  })
}

test "each new or changed file is queued once, and hidden files aren't" {
  with_tool(() => {
    _ = run_command("init school chaska office")
    expect run_command("visit school").stdout == "== chaska and office ==\nNothing is owed.\n"
    write_file("school/office/math/ana.txt", "2+2=5")
    write_file("school/office/math/.~lock.ana.txt#", "")
    write_file("school/office/.git/config", "")
    _ = run_command("visit school")
    _ = run_command("visit school")
    write_file("school/office/math/ana.txt", "2+2=4")
    expect run_command("visit school") == CommandResult {
      stdout: """
        == chaska and office ==
        Owed to office, until it confirms (2):
          #1 math/ana.txt
          #2 math/ana.txt

        """,
    }
  })
}

test "a damaged ledger isn't taken for an empty one" {
  with_tool(() => {
    _ = run_command("init office office chaska pisac")
    write_file("office/.courier/partners/chaska/ledger", "")
    expect run_command("visit office") == CommandResult {
      exit_code: 1,
      stdout: """
        == office and pisac ==
        Nothing is owed.

        Problems (1):
          Couldn't trade with chaska: "office/.courier/partners/chaska/ledger" is damaged.

        """,
    }
  })
}
