// Files that are deleted, and put back.
import io
import server/scenarios { read_file, remove_file, run_command, write_file }
import ./scene { deny, listing, visit, with_district }

with scenarios

fn make_round_trip() {
  for station in ["chaska", "office", "chaska"] { _ = visit(station) }
}

test "a file that's put back with the same bytes is counted, and travels once" {
  with_district(() => {
    write_file("chaska/office/attendance.txt", "all present")
    make_round_trip()
    for folder in ["chaska/office", "office/chaska"] { remove_file("{folder}/attendance.txt") }
    make_round_trip()

    write_file("chaska/office/attendance.txt", "all present")
    expect run_command("status chaska").stdout == "office: 1 owed (11 bytes), 0 still to come\n"
    expect visit("chaska").contains("confirms (1):\n  #2 attendance.txt (in the folder)")
    expect visit("office").contains("Arrived (1):\n  #2 attendance.txt\nNothing is owed.")
    expect read_file("office/chaska/attendance.txt") == "all present"
    for station in ["chaska", "office"] { expect not visit(station).contains("Owed") }
  })
}

// Both sides have the plan, and then Chaska deletes its own, and a visit finds it gone.
fn delete_the_plan() {
  write_file("chaska/office/plan", "draft")
  make_round_trip()
  remove_file("chaska/office/plan")
  make_round_trip()
}

test "deleting doesn't travel, and a file that's put back is the same as one that was kept" {
  with_district(() => {
    delete_the_plan()
    expect listing("office/chaska") == ["plan: draft"]
    write_file("chaska/office/plan", "draft")
    _ = visit("chaska")
    expect visit("office").contains("#2 plan (the same as yours)")
  })
}

test "an arrival in a deleted file's place isn't taken for a file that was put back" {
  with_district(() => {
    delete_the_plan()
    write_file("office/chaska/plan", "final")
    for station in ["office", "chaska"] { _ = visit(station) }
    expect visit("chaska").ends_with("Nothing arrived.\nNothing is owed.\n")
  })
}

test "a file that's put back conflicts with the other side's edit, even if it's queued late" {
  with_district(() => {
    delete_the_plan()
    write_file("office/chaska/plan", "final")
    _ = visit("office")
    write_file("chaska/office/plan", "draft")
    if each(true, false) {
      file = io.open_to_write("chaska/office/plan")
      expect run_command("visit chaska bag").stdout.contains("Couldn't unpack #1 plan")
      file.close()
    }

    for station in ["chaska", "office"] { _ = visit(station) }
    expect listing("chaska/office") == ["plan: draft", "plan (from office, parcel 1): final"]
    expect listing("office/chaska") == ["plan: final", "plan (from chaska, parcel 2): draft"]
  })
}

const marks = "chaska/office/math/marks"

type Wording = red | green

// What the teacher does to her marks before a visit.
type Chore =
  | nothing
  | writes(Wording)
  | removes_file
  | removes_folder
  | removes_shared_folder
  | removes_and_restores

// What that visit can't read.
type Unreadable = nothing | file | folder

type Days = List<(Chore, Unreadable)> where 10 <= it.size <= 16

fn do_chore(chore: Chore) {
  match chore {
    :nothing => {}
    :writes(wording) => write_file(marks, wording.name)
    :removes_file => remove_file(marks)
    :removes_folder => io.remove_tree("chaska/office/math")
    :removes_shared_folder => io.remove_tree("chaska/office")
    :removes_and_restores => if read_file(marks) is some(text) {
      remove_file(marks)
      write_file(marks, text)
    }
  }
}

// The harm, whatever is done to a file. The model knows only what each visit could see.
test "a file is queued just when it differs from what the last visit to see its place found" (
  days: Days,
) {
  set_time_limit(120s)
  with_district(() => {
    write_file(marks, "red")
    _ = visit("chaska")
    var last_seen = read_file(marks), owed = 1
    for (chore, unreadable) in days {
      do_chore(chore)
      now = read_file(marks)
      if now is not none and unreadable is not :nothing {
        deny([if unreadable is :file { copy marks } else { "chaska/office/math" }])
      } else {
        if now is not none and now != last_seen { owed += 1 }
        last_seen = now
      }

      expect run_command("status chaska").stdout.starts_with("office: {owed} owed")
      expect run_command("visit chaska bag").stdout.contains("confirms ({owed})")
      deny([])
    }
  })
}
