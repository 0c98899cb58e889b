// Stories of trips that go wrong, and of files that both sides change.
import server/scenarios {
  CommandResult, main_host, read_file, read_file_bytes, remove_file, run_command, write_file,
}
import ./scene {
  copy_of, damage, kilobytes, listing, parcels_in, restore, set_free_space, set_up_district, visit,
  with_district, with_machine,
}

with scenarios

// The office writes a file for Chaska, and packs it.
fn office_sends(name: Str, text: Str) {
  write_file("office/chaska/{name}", text)
  _ = visit("office")
}

test "a newer version takes the file's place, and the old one is kept" {
  with_district(() => {
    office_sends("math/plan.txt", "draft")
    _ = visit("chaska")
    office_sends("math/plan.txt", "final")
    expect visit("chaska").contains("#2 math/plan.txt (updated;")
    expect listing("chaska/office") == ["math/plan.txt: final"]
    expect listing("chaska/earlier_versions") == ["office/math/plan (before parcel 2).txt: draft"]
  })
}

test "an old copy of the bag brings nothing twice, not even a file that was deleted" {
  with_district(() => {
    office_sends("plan.txt", "draft")
    old_bag = copy_of("bag")
    _ = visit("chaska")
    remove_file("chaska/office/plan.txt")
    restore("bag", old_bag)
    expect visit("chaska").contains("Nothing arrived.\nSkipped 1 parcel that had arrived before.")
    expect listing("chaska/office").is_empty() and parcels_in("bag").is_empty()
  })
}

test "a parcel that's in the bag twice arrives once" {
  with_district(() => {
    office_sends("plan.txt", "draft")
    contents = read_file_bytes(parcels_in("bag")[0]) else panic("it was packed")
    write_file("bag/to-chaska/from-office/copy of it.parcel", contents)
    expect visit("chaska").contains("Arrived (1):\n  #1 plan.txt\nSkipped 1 parcel")
  })
}

test "a version that turns up after a newer one doesn't replace it" {
  with_district(() => {
    office_sends("plan.txt", "draft")
    late_bag = copy_of("bag")
    office_sends("plan.txt", "final")
    remove_file(parcels_in("bag")[0])
    _ = visit("chaska")
    restore("bag", late_bag)
    expect visit("chaska").contains("#1 plan.txt (older than yours")
    expect listing("chaska/office") == ["plan.txt: final"]
    expect listing("chaska/earlier_versions") == ["office/plan (parcel 1).txt: draft"]
  })
}

test "a version that turns up after its correction became a conflicting copy is still outdated" {
  with_district(() => {
    write_file("chaska/office/plan.txt", "mine")
    for text in ["wrong", "corrected"] { office_sends("plan.txt", text) }
    remove_file(parcels_in("bag")[0])
    expect visit("chaska").contains("#2 plan.txt (YOU BOTH CHANGED IT")
    remove_file("chaska/office/plan.txt")
    _ = visit("office")
    expect visit("chaska").contains("#1 plan.txt (older than yours")
    expect listing("chaska/office") == ["plan (from office, parcel 2).txt: corrected"]
    expect listing("chaska/earlier_versions") == ["office/plan (parcel 1).txt: wrong"]
  })
}

test "a damaged parcel is thrown away, and comes again" {
  with_district(() => {
    office_sends("plan.txt", "draft")
    parcel = parcels_in("bag")[0]
    sound = read_file_bytes(parcel) else panic("it was packed")
    match each(0..8) {
      0 => write_file(parcel, "")
      1 => write_file(parcel, sound[..40])
      2 => write_file(parcel, sound[..sound.size - 1])
      3 => write_file(parcel, concat([sound, "x"]))
      4 => write_file(parcel, List.filled(sound.size, u8(0)))
      5 => damage(parcel, 8)
      6 => damage(parcel, 60)
      else => damage(parcel, -1)
    }

    result = run_command("visit chaska bag")
    expect result.exit_code == 1 and result.stdout.contains("Threw away")
    expect listing("chaska/office").is_empty() and parcels_in("bag").is_empty()
    _ = visit("office")
    _ = visit("chaska")
    expect listing("chaska/office") == ["plan.txt: draft"]
  })
}

test "damage and edits are found anywhere in a file that's read in many pieces" {
  with_district(() => {
    video = kilobytes(1500)
    from_end = each(1, 700_000, video.size)
    office_sends("video", video)
    damage(parcels_in("bag")[0], -from_end)
    expect run_command("visit chaska bag").stdout.contains("Threw away #1 video")
    expect listing("chaska/office").is_empty()

    damage("office/chaska/video", -from_end)
    expect visit("office").contains("#2 video (in the folder)")
    _ = visit("chaska")
    expect copy_of("chaska/office") == copy_of("office/chaska")
  })
}

test "a parcel that another has been copied over is packed afresh, even if their bytes agree" {
  with_district(() => {
    for name in ["a", "b"] { office_sends(name, "blank form") }
    parcels = parcels_in("bag")
    write_file(parcels[1], read_file_bytes(parcels[0]) else panic("it was packed"))
    _ = visit("office")
    _ = visit("chaska")
    expect listing("chaska/office") == ["a: blank form", "b: blank form"]
  })
}

test "a parcel that's moved to another school's pocket doesn't arrive there" {
  with_district(() => {
    office_sends("marks.txt", "private")
    restore("bag/to-pisac", copy_of("bag/to-chaska"))
    expect run_command("visit pisac bag").exit_code == 1
    expect listing("pisac/office").is_empty()
  })
}

test "a parcel that's moved to another sender's pocket isn't taken for that sender's work" {
  with_district(() => {
    write_file("pisac/office/marks.txt", "Pisac's")
    _ = visit("pisac")
    parcel = read_file_bytes(parcels_in("bag")[0]) else panic("it was packed")
    write_file("bag/to-office/from-chaska/moved.parcel", parcel)
    expect run_command("visit office bag").stdout
      .contains("Threw away a damaged parcel from chaska")
    expect listing("office/chaska").is_empty()
    expect listing("office/pisac") == ["marks.txt: Pisac's"]
  })
}

test "when both sides change a file, each gets both copies, until one gives way" {
  with_district(() => {
    office_sends("marks.csv", "blank")
    _ = visit("chaska")
    write_file("chaska/office/marks.csv", "teacher's")
    office_sends("marks.csv", "office's")
    expect visit("chaska").contains("#2 marks.csv (YOU BOTH CHANGED IT")
    expect visit("office").contains("theirs is chaska/marks (from chaska, parcel 1).csv)")
    _ = visit("chaska")
    expect listing("chaska/office")
      == ["marks (from office, parcel 2).csv: office's", "marks.csv: teacher's"]
    expect listing("office/chaska")
      == ["marks (from chaska, parcel 1).csv: teacher's", "marks.csv: office's"]

    // The office takes the teacher's copy. After that, an edit is simply newer.
    remove_file("office/chaska/marks (from chaska, parcel 1).csv")
    office_sends("marks.csv", "teacher's")
    expect visit("chaska").contains("#3 marks.csv (the same as yours)")
    write_file("chaska/office/marks.csv", "June")
    _ = visit("chaska")
    _ = visit("office")
    expect listing("office/chaska") == ["marks.csv: June"]
  })
}

test "a conflicting copy never takes a name that's in use" {
  with_district(() => {
    write_file("chaska/office/a.txt", "mine")
    write_file("chaska/office/a (from office, parcel 1).txt", "also mine")
    office_sends("a.txt", "theirs")
    _ = visit("chaska")
    expect listing("chaska/office") == [
      "a (from office, parcel 1).txt: also mine",
      "a (from office, parcel 1, copy 2).txt: theirs",
      "a.txt: mine",
    ]
  })
}

test "a conflicting copy doesn't take the name, and so the past, of a file that was deleted" {
  with_district(() => {
    name = "a (from office, parcel 1).txt"
    write_file("chaska/office/{name}", "first")
    write_file("chaska/office/a.txt", "mine")
    _ = visit("chaska")
    remove_file("chaska/office/{name}")
    office_sends("a.txt", "theirs")
    _ = visit("chaska")
    expect listing("chaska/office")
      == ["a (from office, parcel 1, copy 2).txt: theirs", "a.txt: mine"]

    write_file("chaska/office/{name}", "second")
    _ = visit("chaska")
    expect visit("office").contains("#3 {name} (updated;")
  })
}

test "a file on one side may be a folder on the other" {
  with_district(() => {
    write_file("chaska/office/math", "a file")
    office_sends("math/plan.txt", "in a folder")
    _ = visit("chaska")
    _ = visit("office")
    expect listing("chaska/office")
      == ["math: a file", "plan (from office, parcel 1).txt: in a folder"]
    expect listing("office/chaska")
      == ["math (from chaska, parcel 1): a file", "math/plan.txt: in a folder"]
  })
}

test "work is owed until a receipt gets back, however many trips are lost" {
  with_district(() => {
    office_sends("plan.txt", "draft")
    restore("bag", [])
    expect visit("chaska").contains("Nothing arrived.")
    expect visit("office").contains("#1 plan.txt (in the folder)")
    _ = visit("chaska")
    restore("bag", [])
    expect visit("office").contains("#1 plan.txt (in the folder)")

    // This receipt comes in another bag, which never held the parcel.
    restore("bag", [])
    _ = visit("chaska")
    expect visit("office")
      .contains("Confirmed as saved by chaska (1):\n  #1 plan.txt\nNothing is owed.")
    expect listing("office/.courier/partners/chaska/queue").is_empty()
  })
}

test "queued work still travels after its file is deleted" {
  with_district(() => {
    office_sends("plan.txt", "draft")
    remove_file("office/chaska/plan.txt")
    restore("bag", [])
    _ = visit("office")
    _ = visit("chaska")
    expect listing("chaska/office") == ["plan.txt: draft"]
  })
}

test "an old, damaged or misplaced receipt confirms nothing new" {
  with_district(() => {
    office_sends("plan.txt", "draft")
    _ = visit("chaska")
    _ = visit("pisac")
    old_bag = copy_of("bag")
    office_sends("plan.txt", "final")
    _ = visit("chaska")
    match each(0..3) {
      0 => restore("bag", old_bag)
      1 => damage("bag/to-office/from-chaska/receipt", 30)
      else => restore("bag/to-office/from-chaska", copy_of("bag/to-office/from-pisac"))
    }

    expect run_command("visit office bag").stdout.contains("confirms (1):\n  #2 plan.txt (in the")
  })
}

test "a receipt in the wrong pocket is thrown away, and none of it is believed" {
  with_district(() => {
    _ = run_command("init lares lares chaska")
    _ = run_command("add chaska lares")
    for path in ["pisac/office/a", "chaska/lares/b", "office/chaska/c"] { write_file(path, "") }
    for station in ["pisac", "chaska", "office"] { _ = visit(station) }

    // Its sender is wrong, or its recipient, or they're the other way around. Each owes something.
    elsewhere = each("to-office/from-pisac", "to-lares/from-chaska", "to-chaska/from-office")
    receipt = read_file_bytes("bag/{elsewhere}/receipt") else panic("it was packed")
    write_file("bag/to-office/from-chaska/receipt", receipt)
    result = run_command("visit office bag")
    expect result.exit_code == 1 and not result.stdout.contains("Still to come")
    expect result.stdout.contains("Threw away a damaged receipt from chaska.")
    expect read_file_bytes("bag/to-office/from-chaska/receipt") is none
  })
}

test "the sender clears confirmed parcels out of an old bag" {
  with_district(() => {
    office_sends("plan.txt", "draft")
    old_bag = copy_of("bag")
    _ = visit("chaska")
    _ = visit("office")
    restore("bag", old_bag)
    _ = visit("office")
    expect parcels_in("bag").is_empty()
  })
}

test "a school is told what's still to come" {
  with_district(() => {
    office_sends("plan.txt", "draft")
    remove_file(parcels_in("bag")[0])
    old_bag = copy_of("bag")
    expect visit("chaska").ends_with("Still to come from office (1):\n  #1 plan.txt\n")
    _ = visit("office")
    expect visit("chaska").ends_with("Nothing is owed.\n")
    restore("bag", old_bag)
    expect visit("chaska").ends_with("Nothing is owed.\n")
  })
}

// The office tells Chaska of a file, but has no room for it.
fn office_announces(name: Str) {
  write_file("office/chaska/{name}", "")
  _ = visit("office", "--space 0")
}

test "an old folder hides nothing that's still to come" {
  with_district(() => {
    _ = visit("office")
    owing_nothing = copy_of("bag")
    office_announces("a")
    owing_one = copy_of("bag")
    office_announces("b")
    for folder in [copy_of("bag"), owing_one, owing_nothing] {
      restore("bag", folder)
      expect visit("chaska").ends_with("Still to come from office (2):\n  #1 a\n  #2 b\n")
    }
  })
}

test "a folder from before a fresh start brings the old list back, until more is owed" {
  with_district(() => {
    office_announces("a")
    old_bag = copy_of("bag")
    restore("office/.courier", [])
    expect run_command("init office office chaska").exit_code == 0
    for station in ["office", "chaska"] { _ = visit(station) }
    restore("bag", old_bag)
    expect visit("chaska").ends_with("Still to come from office (1):\n  #1 a\n")
    office_sends("b", "")
    expect visit("chaska").ends_with("Nothing is owed.\n")
  })
}

test "work that has come from a school that started afresh isn't still to come" {
  with_machine(() => {
    for stick in ["red", "blue"] { write_file("{stick}/label.txt", "{stick}\n") }
    for home in ["school", "afresh"] { write_file("{home}/office/hw.txt", "3/4\n") }
    write_file("district/chaska/sums.txt", "sums\n".repeat(200))
    write_file("district/pisac/maps.txt", "maps\n".repeat(200))
    expect run_command("init district office chaska pisac") == CommandResult {
      stdout: "office shares district/chaska with chaska.\noffice shares district/pisac with pisac.\n",
    }

    expect run_command("init school chaska office")
      == CommandResult { stdout: "chaska shares school/office with office.\n" }
    expect visit("school", "--space 0", "red") == """
      == chaska and office ==
      Nothing arrived.
      Owed to office, until it confirms (1):
        #1 hw.txt (left behind: no room for its 4 bytes)

      """
    expect visit("district", "--space 1500", "red") == """
      == office and chaska ==
      Nothing arrived.
      Owed to chaska, until it confirms (1):
        #1 sums.txt (left behind: no room for its 1,000 bytes)
      Still to come from chaska (1):
        #1 hw.txt

      == office and pisac ==
      Nothing arrived.
      Owed to pisac, until it confirms (1):
        #1 maps.txt (in the folder)

      """
    expect visit("district", "--space 1500", "blue") == """
      == office and chaska ==
      Nothing arrived.
      Owed to chaska, until it confirms (1):
        #1 sums.txt (in the folder)
      Still to come from chaska (1):
        #1 hw.txt

      == office and pisac ==
      Nothing arrived.
      Owed to pisac, until it confirms (1):
        #1 maps.txt (left behind: no room for its 1,000 bytes)

      """
    expect run_command("init afresh chaska office")
      == CommandResult { stdout: "chaska shares afresh/office with office.\n" }
    expect visit("afresh", folder: "red") == """
      == chaska and office ==
      Nothing arrived.
      Owed to office, until it confirms (1):
        #1 hw.txt (in the folder)
      Still to come from office (1):
        #1 sums.txt

      """
    expect visit("district", "--space 1500", "red") == """
      == office and chaska ==
      Arrived (1):
        #1 hw.txt
      Owed to chaska, until it confirms (1):
        #1 sums.txt (in the folder)

      == office and pisac ==
      Nothing arrived.
      Owed to pisac, until it confirms (1):
        #1 maps.txt (left behind: no room for its 1,000 bytes)

      """
  })
}

test "a station that's restored from a backup loses no work by using a number again" {
  with_district(() => {
    backup = copy_of("office")
    office_sends("a.txt", "before the crash")
    if each(true, false) { _ = visit("chaska") }
    restore("office", backup)
    office_sends("b.txt", "after it")
    expect visit("chaska").contains("#1 b.txt")
    expect listing("chaska/office") == ["a.txt: before the crash", "b.txt: after it"]
  })
}

test "adding a partner again forgets neither what's owed nor what has arrived" {
  with_district(() => {
    write_file("chaska/office/essay", "once")
    _ = visit("chaska")
    old_bag = copy_of("bag")
    office_sends("plan.txt", "draft")
    for name in ["essay", "plan.txt"] { remove_file("office/chaska/{name}") }
    expect run_command(each("add office chaska", "init office office chaska")).exit_code == 0
    restore("bag", old_bag)
    report = visit("office")
    expect report.contains("Skipped 1 parcel") and report.contains("#1 plan.txt (in the folder)")
    expect listing("office/chaska").is_empty()
  })
}

test "mail from a stranger waits until it's added as a partner" {
  with_district(() => {
    _ = run_command("init lares lares office")
    write_file("lares/office/hello.txt", "hola")
    _ = visit("lares")
    expect run_command("visit office bag").stdout.contains("Left mail from lares in the folder.")
    _ = run_command("add office lares")
    _ = visit("office")
    expect listing("office/lares") == ["hello.txt: hola"]
  })
}

test "when space is short, schools take turns, and a large file doesn't hold up small ones" {
  with_district(() => {
    write_file("office/chaska/a video", kilobytes(50))
    for name in ["chaska/b", "chaska/c", "chaska/d", "pisac/e", "pisac/f", "pisac/g"] {
      write_file("office/{name}", kilobytes(10))
    }

    _ = visit("office")  // Parcels that are in the bag already have to give way too.
    report = visit("office", "--space 32K")
    expect report.contains("#1 a video (left behind: no room for its 51,200 bytes)")
    expect report.count("(in the folder)") == 3 and parcels_in("bag").size == 3
    for name in ["#2 b", "#1 e", "#2 f"] { expect report.contains("{name} (in the folder)") }
    expect visit("chaska").contains("Still to come from office (3)")

    _ = visit("office", "--space 0")
    expect parcels_in("bag").is_empty()
      and read_file_bytes("bag/to-pisac/from-office/receipt") is not none
    expect run_command("visit office bag --space lots").exit_code == 2
  })
}

test "a school that never answers can't keep the bag to itself" {
  with_district(() => {
    write_file("office/chaska/a", kilobytes(10))
    write_file("office/pisac/b", kilobytes(10))
    for _ in 0..2 {
      _ = visit("office", "--space 15K")
      _ = visit("pisac")
    }

    expect read_file("pisac/office/b") == kilobytes(10)
  })
}

test "a parcel that can't be packed gives up its room" {
  with_district(() => {
    office_sends("a", kilobytes(10))
    restore("office/.courier/partners/chaska/queue", [])
    restore("bag", [])
    remove_file("office/chaska/a")
    write_file("office/chaska/b", kilobytes(10))
    expect run_command("visit office bag --space 15K").stdout.contains("#2 b (in the folder)")
  })
}

test "a disk that's nearly full takes what fits, and keeps some room for receipts" {
  with_district(() => {
    for name in ["a", "b", "c"] { write_file("office/chaska/{name}", kilobytes(100)) }
    _ = visit("office", "--space 0")
    set_free_space(310 * 1024)
    expect visit("office").contains("#3 c (left behind: no room")
    expect parcels_in("bag").size == 2
  })
}

test "trips work on a disk that has no more than FAT has" {
  with_machine(() => {
    main_host().edit_disk((edit disk) => {
      disk.ignores_case = true
      disk.supports_links = false
      disk.supports_swaps = false
      disk.supports_new_renames = false
      disk.can_sync_folders = false
      disk.fixed_mode = 0x1ed
    })

    set_up_district()
    for text in ["draft", "final"] {
      office_sends("math/plan.txt", text)
      _ = visit("chaska")
    }

    expect listing("chaska/office") == ["math/plan.txt: final"]
    expect visit("office").contains("#2 math/plan.txt\nNothing is owed.")
  })
}
