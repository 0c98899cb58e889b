// Stories of a courier's folder that has too little room. turns.tests has whole terms of them.
import server/scenarios { read_file, read_file_bytes, remove_file, run_command, write_file }
import ./scene {
  kilobytes, office_sends, parcels_in, restore, set_free_space, visit, with_district,
}

with scenarios

test "when space is short, schools take turns, and a large file doesn't hold up small ones" {
  with_district(() => {
    write_file("office/chaska/a video", kilobytes(50))
    for name in ["chaska/b", "chaska/c", "chaska/d", "pisac/e", "pisac/f", "pisac/g"] {
      write_file("office/{name}", kilobytes(10))
    }

    _ = visit("office")  // Parcels that are in the bag already have to give way too.
    report = visit("office", "--space 32K")
    expect report.contains("#1 a video (left behind: no room for its 51,200 bytes)")
    expect report.count("(in the folder)") == 3 and parcels_in("bag").size == 3
    for name in ["#2 b", "#1 e", "#2 f"] { expect report.contains("{name} (in the folder)") }
    expect visit("chaska").contains("Still to come from office (3)")

    _ = visit("office", "--space 0")
    expect parcels_in("bag").is_empty()
      and read_file_bytes("bag/to-pisac/from-office/receipt") is not none
    expect run_command("visit office bag --space lots").exit_code == 2
  })
}

test "a school that never answers can't keep the bag to itself" {
  with_district(() => {
    write_file("office/chaska/a", kilobytes(10))
    write_file("office/pisac/b", kilobytes(10))
    for _ in 0..2 {
      _ = visit("office", "--space 15K")
      _ = visit("pisac")
    }

    expect read_file("pisac/office/b") == kilobytes(10)
  })
}

test "a parcel that can't be packed gives up its room" {
  with_district(() => {
    office_sends("a", kilobytes(10))
    restore("office/.courier/partners/chaska/queue", [])
    restore("bag", [])
    remove_file("office/chaska/a")
    write_file("office/chaska/b", kilobytes(10))
    expect run_command("visit office bag --space 15K").stdout.contains("#2 b (in the folder)")
  })
}

test "a disk that's nearly full takes what fits, and keeps some room for receipts" {
  with_district(() => {
    for name in ["a", "b", "c"] { write_file("office/chaska/{name}", kilobytes(100)) }
    _ = visit("office", "--space 0")
    set_free_space(310 * 1024)
    expect visit("office").contains("#3 c (left behind: no room")
    expect parcels_in("bag").size == 2
  })
}
