// These tests run the real main on a simulated machine.
import server/scenarios {
  CommandResult, read_file, read_file_bytes, remove_file, run_command, write_file,
}
import ./scene { damage, files_in, parcels_in, visit, with_district, with_machine }

with scenarios

fn refusal(message: Str) -> CommandResult {
  CommandResult { exit_code: 2, stderr: "courier: {message}\n" }
}

test "a station is set up once, and gains partners later" {
  with_machine(() => {
    expect run_command("init office office chaska")
      == CommandResult { stdout: "office shares office/chaska with chaska.\n" }
    expect run_command("init office other chaska") == refusal(`"office" is already a station`)
    expect run_command("add office pisac chaska").stdout
      == "office shares office/chaska with chaska.\noffice shares office/pisac with pisac.\n"
  })
}

test "bad names and homes are refused" {
  with_machine(() => {
    expect run_command("init a Chaska office").stderr.contains("lower-case letters")
    expect run_command("init a chaska chaska") == refusal("a station can't be its own partner")
    write_file("b/notes", "")
    expect run_command("add b office")
      == refusal("\"b\" isn't a station. Set it up with `courier init`")
    write_file("b/.courier/station", "scribble")
    expect run_command("add b office") == refusal(`"b/.courier/station" is damaged`)
  })
}

test "each new or changed file is queued once, and hidden files aren't" {
  with_district(() => {
    expect visit("chaska") == "== chaska and office ==\nNothing arrived.\nNothing is owed.\n"
    write_file("chaska/office/math/ana.txt", "2+2=5")
    write_file("chaska/office/math/.~lock.ana.txt#", "")
    write_file("chaska/office/.git/config", "")
    _ = visit("chaska")
    _ = visit("chaska")
    write_file("chaska/office/math/ana.txt", "2+2=4")
    expect visit("chaska") == """
      == chaska and office ==
      Nothing arrived.
      Owed to office, until it confirms (2):
        #1 math/ana.txt (in the folder)
        #2 math/ana.txt (in the folder)

      """
    expect parcels_in("bag/to-office/from-chaska").size == 2
  })
}

test "a damaged ledger isn't taken for an empty one" {
  with_district(() => {
    write_file("office/.courier/partners/chaska/ledger", "")
    expect run_command("visit office bag") == CommandResult {
      exit_code: 1,
      stdout: """
        == office and pisac ==
        Nothing arrived.
        Nothing is owed.

        Problems (1):
          Couldn't trade with chaska: "office/.courier/partners/chaska/ledger" is damaged.

        """,
    }
  })
}

test "a visit needs a folder of its own" {
  with_district(() => {
    expect run_command("visit chaska stick") == refusal(`"stick": no such file or folder`)
    expect run_command("visit chaska {each("chaska/office", ".")}")
      == refusal("the station and the courier's folder can't be inside one another")
  })
}

test "a parcel that was damaged in the bag is packed afresh" {
  with_district(() => {
    write_file("chaska/office/ana.txt", "2+2=4")
    _ = visit("chaska")
    parcel = parcels_in("bag")[0]
    sound = read_file_bytes(parcel)
    damage(parcel, each(0, 9, 40, -1))
    _ = visit("chaska")
    expect read_file_bytes(parcel) == sound
  })
}

test "a queued copy that has decayed is never packed, but the original will do" {
  with_district(() => {
    write_file("chaska/office/ana.txt", "2+2=4")
    _ = visit("chaska")
    parcel = parcels_in("bag")[0]
    sound = read_file_bytes(parcel)
    damage(files_in("chaska/.courier/partners/office/queue")[0], 0)
    remove_file(parcel)
    _ = visit("chaska")
    expect read_file_bytes(parcel) == sound

    remove_file(parcel)
    remove_file("chaska/office/ana.txt")
    result = run_command("visit chaska bag")
    expect result.exit_code == 1 and parcels_in("bag").is_empty()
    expect result.stdout.contains("Couldn't pack #1 ana.txt for office: its queued copy is damaged")
  })
}

test "one courier takes each school its own lessons" {
  with_district(() => {
    write_file("office/chaska/math/week 1.txt", "fractions")
    write_file("office/pisac/empty", "")
    _ = visit("office")
    expect visit("chaska").contains("Arrived (1):\n  #1 math/week 1.txt\nNothing is owed.")
    expect read_file("chaska/office/math/week 1.txt") == "fractions"
    expect files_in("chaska/office").size == 1
    expect parcels_in("bag/to-chaska").is_empty() and parcels_in("bag/to-pisac").size == 1
    _ = visit("pisac")
    expect read_file("pisac/office/empty") == ""
    expect visit("chaska").contains("Nothing arrived.")
  })
}

test "each of these troubles has its own line in the report, and holds up nothing else" {
  with_machine(() => {
    write_file("stick/label.txt", "courier\n")
    write_file("district/chaska/form.txt", "blank\n")
    write_file("district/chaska/math/sums.txt", "2+2\n")
    write_file("district/chaska/.draft.txt", "hidden\n")
    write_file("school/office/form.txt", "blank\n")
    write_file("school/office/math", "a file\n")
    expect run_command("init district office chaska")
      == CommandResult { stdout: "office shares district/chaska with chaska.\n" }
    expect run_command("init school chaska office")
      == CommandResult { stdout: "chaska shares school/office with office.\n" }
    write_file("stick/to-office/from-lares/note.txt", "hola\n")
    expect run_command("visit district stick") == CommandResult {
      exit_code: 1,
      stdout: """
        == office and chaska ==
        Nothing arrived.
        Owed to chaska, until it confirms (2):
          #1 form.txt (in the folder)
          #2 math/sums.txt (in the folder)

        Problems (1):
          Left mail from lares in the folder. To trade with it, use `courier add`.

        """,
    }

    write_file("stick/to-chaska/from-office/torn.parcel", "?")
    expect run_command("visit school stick") == CommandResult {
      exit_code: 1,
      stdout: """
        == chaska and office ==
        Arrived (2):
          #1 form.txt (the same as yours)
          #2 math/sums.txt (YOU BOTH CHANGED IT: yours is untouched, and theirs is office/sums (from office, parcel 2).txt)
        Owed to office, until it confirms (2):
          #1 form.txt (in the folder)
          #2 math (in the folder)

        Problems (1):
          Threw away a damaged parcel from office. If it's owed, it will come again.

        """,
    }

    expect run_command("add district lares") == CommandResult {
      stdout: "office shares district/chaska with chaska.\noffice shares district/lares with lares.\n",
    }

    write_file("stick/to-office/from-chaska/receipt", "?")
    expect run_command("visit district stick") == CommandResult {
      exit_code: 1,
      stdout: """
        == office and chaska ==
        Arrived (2):
          #1 form.txt (the same as yours)
          #2 math (YOU BOTH CHANGED IT: yours is untouched, and theirs is chaska/math (from chaska, parcel 2))
        Owed to chaska, until it confirms (2):
          #1 form.txt (in the folder)
          #2 math/sums.txt (in the folder)

        == office and lares ==
        Nothing arrived.
        Nothing is owed.

        Problems (1):
          Threw away a damaged receipt from chaska. The next will make up for it.

        """,
    }

    expect run_command("visit school stick") == CommandResult {
      stdout: """
        == chaska and office ==
        Nothing arrived.
        Skipped 2 parcels that had arrived before.
        Confirmed as saved by office (2):
          #1 form.txt
          #2 math
        Nothing is owed.

        """,
    }

    write_file("district/.courier/partners/lares/ledger", "scribble")
    expect run_command("status district") == CommandResult {
      exit_code: 1,
      stdout: """
        chaska: 2 owed (10 bytes), 0 still to come

        Problems (1):
          Couldn't trade with lares: "district/.courier/partners/lares/ledger" is damaged.

        """,
    }
  })
}
