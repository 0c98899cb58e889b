// Files that are deleted, and put back.
import server/scenarios { read_file, remove_file, run_command, write_file }
import ./main
import ./scene { set_up_district, visit }

with scenarios

fn with_district(story: fn()) {
  scenarios.run(main.main, autostart: false, () => {
    set_up_district()
    story()
  })
}

fn make_round_trip() {
  for station in ["chaska", "office", "chaska"] { _ = visit(station) }
}

test "a file that's put back with the same bytes is counted, and travels once" {
  with_district(() => {
    write_file("chaska/office/attendance.txt", "all present")
    make_round_trip()
    for folder in ["chaska/office", "office/chaska"] { remove_file("{folder}/attendance.txt") }
    make_round_trip()

    write_file("chaska/office/attendance.txt", "all present")
    expect run_command("status chaska").stdout == "office: 1 owed (11 bytes), 0 still to come\n"
    expect visit("chaska").contains("confirms (1):\n  #2 attendance.txt (in the folder)")
    expect visit("office").contains("Arrived (1):\n  #2 attendance.txt\nNothing is owed.")
    expect read_file("office/chaska/attendance.txt") == "all present"
    for station in ["chaska", "office"] { expect not visit(station).contains("Owed") }
  })
}
