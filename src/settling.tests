// Conflicts that one side settles, while the other goes on working.
import io
import server/scenarios { CommandResult, read_file, remove_file, run_command, write_file }
import ./main
import ./scene { files_in, listing, restore, set_up_district, visit }

with scenarios

fn with_district(story: fn()) {
  scenarios.run(main.main, autostart: false, () => {
    set_up_district()
    story()
  })
}

test "a teacher who takes the office's copy gets its weekly edits as updates" {
  with_district(() => {
    write_file("chaska/office/plan.txt", "mine")
    for week in 1..=12 {
      write_file("office/chaska/plan.txt", "week {week}")
      at_office = visit("office")
      at_school = visit("chaska")
      expect at_office.contains("YOU BOTH CHANGED IT") == (week == 2)
      expect at_office.contains("#2 plan.txt (older than yours") == (week == 3)
      expect at_school.contains("YOU BOTH CHANGED IT") == (week == 1)
      if week == 1 {
        io.rename("chaska/office/plan (from office, parcel 1).txt", "chaska/office/plan.txt")
      }

      expect listing("chaska/office") == ["plan.txt: week {week}"]
    }

    expect listing("office/chaska")
      == ["plan (from chaska, parcel 1).txt: mine", "plan.txt: week 12"]
  })
}
