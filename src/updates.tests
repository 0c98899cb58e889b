// A file that's being updated, while its owner works on it and the visit is cut off.
import io
import sim
import server/scenarios { main_host, read_file, run_command, write_file }
import ./main
import ./scene { copy_of, set_up_district, visit }

with scenarios

const marks = "chaska/office/math/marks"

// Chaska has the old marks, and the new ones are in the bag.
fn with_update(story: fn()) {
  scenarios.run(main.main, autostart: false, () => {
    set_up_district()
    write_file("office/chaska/math/marks", "old")
    for station in ["office", "chaska"] { _ = visit(station) }
    write_file("office/chaska/math/marks", "new")
    _ = visit("office")
    story()
  })
}

// No visit here gets this far, so none of its operations is left out.
const last_operation = 450

// Visits Chaska, and tries `act` before each file operation. Returns false if it came too late.
fn at_each_step(act: concurrent fn()) -> Bool {
  operation = each(1..=last_operation)
  (_, acted) =
    sim.pause_at_file_operation(operation, 1m, () => run_command("visit chaska bag"), _ => act())
  expect acted is none or operation < last_operation
  acted is not none
}

fn texts_in(folder: Str) -> List<Text> { copy_of(folder).map(file => file.1.utf8_lossy()) }

// The harm, at whatever moment. A kill leaves the disk just as it's seen here.
test "a file that's being updated always holds the old version or the new one" {
  set_time_limit(120s)
  run_as_written()
  with_update(() => {
    _ = at_each_step(() => {
      expect read_file(marks) is some("old" | "new")
      main_host().power_loss()
    })

    expect read_file(marks) is some("old" | "new")
    _ = visit("chaska")
    expect texts_in("chaska/office") == ["new"] and texts_in("chaska/earlier_versions") == ["old"]
  })
}

test "a line that's appended at any moment joins the others, and travels" {
  set_time_limit(120s)
  run_as_written()
  with_update(() => {
    if not at_each_step(() => io.open_to_write(marks).add(", and a line")) { return }
    for station in ["chaska", "office"] { _ = visit(station) }
    at_school = texts_in("chaska/office")
    expect at_school.join("; ") is "new, and a line" | "old, and a line; new"
    expect texts_in("office/chaska").has(at_school[0])
  })
}
