// Stories of an office that has more lessons than the courier has room for.
import server/scenarios { run_command, write_file }
import ./main
import ./scene { files_in, kilobytes, set_up_district, visit }

with scenarios

fn with_district(story: fn()) {
  scenarios.run(main.main, autostart: false, () => {
    set_up_district()
    story()
  })
}

// There's room for one lesson.
const space = "--space 5K"

fn add_lares() {
  expect run_command("init lares lares office").exit_code == 0
  expect run_command("add office lares").exit_code == 0
}

// Adds a lesson for each school for twelve weeks, and returns how many each of them got.
fn term(schools: [Str], visits_a_week: Size) -> List<Size> {
  for week in 1..=12 {
    for school in schools { write_file("office/{school}/week {week}", kilobytes(3)) }
    for _ in 0..visits_a_week { _ = run_command("visit office bag {space}") }
    for school in schools { _ = visit(school) }
  }

  schools.map(school => files_in("{school}/office").size)
}

test "two visits a week shut no school out" {
  with_district(() => { expect term(["chaska", "pisac"], 2) == [6, 6] })
}

test "three visits a week shut none of three schools out" {
  with_district(() => {
    add_lares()
    expect term(["chaska", "pisac", "lares"], 3) == [4, 4, 4]
  })
}
