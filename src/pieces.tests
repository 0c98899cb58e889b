// What a visit leaves unfinished in the courier's folder, when that's snatched away.
import server/scenarios { main_host, read_file, run_command, write_file }
import ./cuts { kill_anywhere, last_operation }
import ./scene {
  FolderCopy, copy_of, deny, files_in, kilobytes, parcels_in, set_free_space, visit, with_district,
}

with scenarios

// As a real kill leaves it.
const piece_of_video = "bag/to-office/from-pisac/.000001-219a3f3fda495d0d2f1fc37976b3b6e3.parcel.c90c8338bc05f892.saving~"

test "a piece of a closed school's video doesn't keep another's homework out" {
  with_district(() => {
    write_file("chaska/office/homework", kilobytes(100))
    _ = visit("chaska", "--space 0")
    write_file(piece_of_video, kilobytes(580))
    set_free_space(60 * 1024)
    expect visit("chaska").ends_with("#1 homework (in the folder)\n")
    expect read_file(piece_of_video) is none
  })
}

test "files that the program didn't write stay, however much they look like pieces" {
  with_district(() => {
    ending = "c90c8338bc05f892.saving~"
    paths: List<Text> = [
      ".trial",
      ".receipt.{ending}",
      "photos/from-pisac/.trial",
      "to-office/.trial",
      "to-Office/from-pisac/.trial",
      "to-office/from-pisac/old/.trial",
      "to-office/from-pisac/.trial/notes",
      "to-office/from-pisac/.receipt.txt",
      "to-office/from-pisac/.notes.{ending}",
      "to-office/from-pisac/._.000001-00.parcel.{ending}",
      "to-office/from-chaska/.partial-tree-of-site/notes",
    ]

    for path in paths { write_file("bag/{path}", "mine") }
    _ = visit("chaska")
    for path in paths { expect read_file("bag/{path}") == "mine" }
  })
}

test "a piece is no sign of a trip, and nor is clearing it away" {
  with_district(() => {
    for school in ["chaska", "pisac"] { write_file("office/{school}/lesson", kilobytes(3)) }
    report = visit("office", "--space 5K")
    packed = parcels_in("bag")
    write_file(piece_of_video, "half")
    for _ in 0..2 {
      expect visit("office", "--space 5K") == report and parcels_in("bag") == packed
    }
  })
}

test "a piece that can't be removed is reported, and holds up no other" {
  with_district(() => {
    for path in [piece_of_video, "bag/to-pisac/from-office/.trial"] { write_file(path, "half") }
    deny([piece_of_video])
    expect run_command("visit chaska bag").stdout
      .ends_with("Problems (1):\n  Couldn't clear away {piece_of_video}: access is denied.\n")
    expect files_in("bag/to-pisac").is_empty()
  })
}

fn is_mail(path: Str) -> Bool { path.ends_with(".parcel") or path.ends_with("/receipt") }

// The whole parcels and receipts that are neither from nor to this station.
fn mail_of_others(station: Str) -> FolderCopy {
  copy_of("bag").filter(((path, _)) => is_mail(path) and not path.contains("-{station}/"))
}

// The harm, whatever was being written, and whoever comes next. Lares trades with neither end.
test "after a kill, any station's visit leaves nothing but whole mail, and keeps the others'" {
  set_time_limit(120s)
  run_as_written()
  with_district(() => {
    expect run_command("init lares lares calca").exit_code == 0

    // With these sizes, the office tries the disk's limit on a file too.
    for (path, size) in [("pisac/a", 3), ("pisac/b", 2), ("chaska/a", 4), ("chaska/b", 2)] {
      write_file("office/{path}", kilobytes(size))
    }

    _ = visit("pisac")
    if not kill_anywhere("visit office bag --space 6K", last: 2 * last_operation) { return }
    if files_in("bag").all(path => is_mail(path) or path == "bag/README") { return }
    next = each("office", "chaska", "lares")
    before = mail_of_others(next)
    _ = visit(next)
    main_host().power_loss()
    expect files_in("bag").filter(path => not is_mail(path)) == ["bag/README"]
    expect mail_of_others(next) == before
  })
}
