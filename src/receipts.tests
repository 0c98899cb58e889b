// Stories of what's owed, what's confirmed, and what's still to come.
import server/scenarios { CommandResult, read_file_bytes, remove_file, run_command, write_file }
import ./scene {
  copy_of, damage, listing, office_sends, parcels_in, restore, visit, with_district, with_machine,
}

with scenarios

test "work is owed until a receipt gets back, however many trips are lost" {
  with_district(() => {
    office_sends("plan.txt", "draft")
    restore("bag", [])
    expect visit("chaska").contains("Nothing arrived.")
    expect visit("office").contains("#1 plan.txt (in the folder)")
    _ = visit("chaska")
    restore("bag", [])
    expect visit("office").contains("#1 plan.txt (in the folder)")

    // This receipt comes in another bag, which never held the parcel.
    restore("bag", [])
    _ = visit("chaska")
    expect visit("office")
      .contains("Confirmed as saved by chaska (1):\n  #1 plan.txt\nNothing is owed.")
    expect listing("office/.courier/partners/chaska/queue").is_empty()
  })
}

test "queued work still travels after its file is deleted" {
  with_district(() => {
    office_sends("plan.txt", "draft")
    remove_file("office/chaska/plan.txt")
    restore("bag", [])
    _ = visit("office")
    _ = visit("chaska")
    expect listing("chaska/office") == ["plan.txt: draft"]
  })
}

test "an old, damaged or misplaced receipt confirms nothing new" {
  with_district(() => {
    office_sends("plan.txt", "draft")
    _ = visit("chaska")
    _ = visit("pisac")
    old_bag = copy_of("bag")
    office_sends("plan.txt", "final")
    _ = visit("chaska")
    match each(0..3) {
      0 => restore("bag", old_bag)
      1 => damage("bag/to-office/from-chaska/receipt", 30)
      else => restore("bag/to-office/from-chaska", copy_of("bag/to-office/from-pisac"))
    }

    expect run_command("visit office bag").stdout.contains("confirms (1):\n  #2 plan.txt (in the")
  })
}

test "a receipt in the wrong pocket is thrown away, and none of it is believed" {
  with_district(() => {
    _ = run_command("init lares lares chaska")
    _ = run_command("add chaska lares")
    for path in ["pisac/office/a", "chaska/lares/b", "office/chaska/c"] { write_file(path, "") }
    for station in ["pisac", "chaska", "office"] { _ = visit(station) }

    // Its sender is wrong, or its recipient, or they're the other way around. Each owes something.
    elsewhere = each("to-office/from-pisac", "to-lares/from-chaska", "to-chaska/from-office")
    receipt = read_file_bytes("bag/{elsewhere}/receipt") else panic("it was packed")
    write_file("bag/to-office/from-chaska/receipt", receipt)
    result = run_command("visit office bag")
    expect result.exit_code == 1 and not result.stdout.contains("Still to come")
    expect result.stdout.contains("Threw away a damaged receipt from chaska.")
    expect read_file_bytes("bag/to-office/from-chaska/receipt") is none
  })
}

test "the sender clears confirmed parcels out of an old bag" {
  with_district(() => {
    office_sends("plan.txt", "draft")
    old_bag = copy_of("bag")
    _ = visit("chaska")
    _ = visit("office")
    restore("bag", old_bag)
    _ = visit("office")
    expect parcels_in("bag").is_empty()
  })
}

test "a school is told what's still to come" {
  with_district(() => {
    office_sends("plan.txt", "draft")
    remove_file(parcels_in("bag")[0])
    old_bag = copy_of("bag")
    expect visit("chaska").ends_with("Still to come from office (1):\n  #1 plan.txt\n")
    _ = visit("office")
    expect visit("chaska").ends_with("Nothing is owed.\n")
    restore("bag", old_bag)
    expect visit("chaska").ends_with("Nothing is owed.\n")
  })
}

// The office tells Chaska of a file, but has no room for it.
fn office_announces(name: Str) {
  write_file("office/chaska/{name}", "")
  _ = visit("office", "--space 0")
}

test "an old folder hides nothing that's still to come" {
  with_district(() => {
    _ = visit("office")
    owing_nothing = copy_of("bag")
    office_announces("a")
    owing_one = copy_of("bag")
    office_announces("b")
    for folder in [copy_of("bag"), owing_one, owing_nothing] {
      restore("bag", folder)
      expect visit("chaska").ends_with("Still to come from office (2):\n  #1 a\n  #2 b\n")
    }
  })
}

test "a folder from before a fresh start brings the old list back, until more is owed" {
  with_district(() => {
    office_announces("a")
    old_bag = copy_of("bag")
    restore("office/.courier", [])
    expect run_command("init office office chaska").exit_code == 0
    for station in ["office", "chaska"] { _ = visit(station) }
    restore("bag", old_bag)
    expect visit("chaska").ends_with("Still to come from office (1):\n  #1 a\n")
    office_sends("b", "")
    expect visit("chaska").ends_with("Nothing is owed.\n")
  })
}

test "work that has come from a school that started afresh isn't still to come" {
  with_machine(() => {
    for stick in ["red", "blue"] { write_file("{stick}/label.txt", "{stick}\n") }
    for home in ["school", "afresh"] { write_file("{home}/office/hw.txt", "3/4\n") }
    write_file("district/chaska/sums.txt", "sums\n".repeat(200))
    write_file("district/pisac/maps.txt", "maps\n".repeat(200))
    expect run_command("init district office chaska pisac") == CommandResult {
      stdout: "office shares district/chaska with chaska.\noffice shares district/pisac with pisac.\n",
    }

    expect run_command("init school chaska office")
      == CommandResult { stdout: "chaska shares school/office with office.\n" }
    expect visit("school", "--space 0", "red") == """
      == chaska and office ==
      Nothing arrived.
      Owed to office, until it confirms (1):
        #1 hw.txt (left behind: no room for its 4 bytes)

      """
    expect visit("district", "--space 1500", "red") == """
      == office and chaska ==
      Nothing arrived.
      Owed to chaska, until it confirms (1):
        #1 sums.txt (left behind: no room for its 1,000 bytes)
      Still to come from chaska (1):
        #1 hw.txt

      == office and pisac ==
      Nothing arrived.
      Owed to pisac, until it confirms (1):
        #1 maps.txt (in the folder)

      """
    expect visit("district", "--space 1500", "blue") == """
      == office and chaska ==
      Nothing arrived.
      Owed to chaska, until it confirms (1):
        #1 sums.txt (in the folder)
      Still to come from chaska (1):
        #1 hw.txt

      == office and pisac ==
      Nothing arrived.
      Owed to pisac, until it confirms (1):
        #1 maps.txt (left behind: no room for its 1,000 bytes)

      """
    expect run_command("init afresh chaska office")
      == CommandResult { stdout: "chaska shares afresh/office with office.\n" }
    expect visit("afresh", folder: "red") == """
      == chaska and office ==
      Nothing arrived.
      Owed to office, until it confirms (1):
        #1 hw.txt (in the folder)
      Still to come from office (1):
        #1 sums.txt

      """
    expect visit("district", "--space 1500", "red") == """
      == office and chaska ==
      Arrived (1):
        #1 hw.txt
      Owed to chaska, until it confirms (1):
        #1 sums.txt (in the folder)

      == office and pisac ==
      Nothing arrived.
      Owed to pisac, until it confirms (1):
        #1 maps.txt (left behind: no room for its 1,000 bytes)

      """
  })
}
