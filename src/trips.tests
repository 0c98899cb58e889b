// Stories of trips that are late or repeated, of stations that change, and of a FAT disk.
import server/scenarios { main_host, read_file_bytes, remove_file, run_command, write_file }
import ./scene {
  copy_of, listing, office_sends, parcels_in, restore, set_up_district, visit, with_district,
  with_machine,
}

with scenarios

test "a newer version takes the file's place, and the old one is kept" {
  with_district(() => {
    office_sends("math/plan.txt", "draft")
    _ = visit("chaska")
    office_sends("math/plan.txt", "final")
    expect visit("chaska").contains("#2 math/plan.txt (updated;")
    expect listing("chaska/office") == ["math/plan.txt: final"]
    expect listing("chaska/earlier_versions") == ["office/math/plan (before parcel 2).txt: draft"]
  })
}

test "an old copy of the bag brings nothing twice, not even a file that was deleted" {
  with_district(() => {
    office_sends("plan.txt", "draft")
    old_bag = copy_of("bag")
    _ = visit("chaska")
    remove_file("chaska/office/plan.txt")
    restore("bag", old_bag)
    expect visit("chaska").contains("Nothing arrived.\nSkipped 1 parcel that had arrived before.")
    expect listing("chaska/office").is_empty() and parcels_in("bag").is_empty()
  })
}

test "a parcel that's in the bag twice arrives once" {
  with_district(() => {
    office_sends("plan.txt", "draft")
    contents = read_file_bytes(parcels_in("bag")[0]) else panic("it was packed")
    write_file("bag/to-chaska/from-office/copy of it.parcel", contents)
    expect visit("chaska").contains("Arrived (1):\n  #1 plan.txt\nSkipped 1 parcel")
  })
}

test "a version that turns up after a newer one doesn't replace it" {
  with_district(() => {
    office_sends("plan.txt", "draft")
    late_bag = copy_of("bag")
    office_sends("plan.txt", "final")
    remove_file(parcels_in("bag")[0])
    _ = visit("chaska")
    restore("bag", late_bag)
    expect visit("chaska").contains("#1 plan.txt (older than yours")
    expect listing("chaska/office") == ["plan.txt: final"]
    expect listing("chaska/earlier_versions") == ["office/plan (parcel 1).txt: draft"]
  })
}

test "a station that's restored from a backup loses no work by using a number again" {
  with_district(() => {
    backup = copy_of("office")
    office_sends("a.txt", "before the crash")
    if each(true, false) { _ = visit("chaska") }
    restore("office", backup)
    office_sends("b.txt", "after it")
    expect visit("chaska").contains("#1 b.txt")
    expect listing("chaska/office") == ["a.txt: before the crash", "b.txt: after it"]
  })
}

test "adding a partner again forgets neither what's owed nor what has arrived" {
  with_district(() => {
    write_file("chaska/office/essay", "once")
    _ = visit("chaska")
    old_bag = copy_of("bag")
    office_sends("plan.txt", "draft")
    for name in ["essay", "plan.txt"] { remove_file("office/chaska/{name}") }
    expect run_command(each("add office chaska", "init office office chaska")).exit_code == 0
    restore("bag", old_bag)
    report = visit("office")
    expect report.contains("Skipped 1 parcel") and report.contains("#1 plan.txt (in the folder)")
    expect listing("office/chaska").is_empty()
  })
}

test "mail from a stranger waits until it's added as a partner" {
  with_district(() => {
    _ = run_command("init lares lares office")
    write_file("lares/office/hello.txt", "hola")
    _ = visit("lares")
    expect run_command("visit office bag").stdout.contains("Left mail from lares in the folder.")
    _ = run_command("add office lares")
    _ = visit("office")
    expect listing("office/lares") == ["hello.txt: hola"]
  })
}

test "trips work on a disk that has no more than FAT has" {
  with_machine(() => {
    main_host().edit_disk((edit disk) => {
      disk.ignores_case = true
      disk.supports_links = false
      disk.supports_swaps = false
      disk.supports_new_renames = false
      disk.can_sync_folders = false
      disk.fixed_mode = 0x1ed
    })

    set_up_district()
    for text in ["draft", "final"] {
      office_sends("math/plan.txt", text)
      _ = visit("chaska")
    }

    expect listing("chaska/office") == ["math/plan.txt: final"]
    expect visit("office").contains("#2 math/plan.txt\nNothing is owed.")
  })
}
