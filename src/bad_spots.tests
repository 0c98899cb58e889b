// A courier's folder with one file or folder that can't be read, changed or removed, as on a stick
// that was pulled out while it was written.
import server/scenarios { main_host, read_file, run_command, write_file }
import ./main
import ./scene { parcels_in, set_up_district, visit }

with scenarios

fn with_district(story: fn()) {
  scenarios.run(main.main, autostart: false, () => {
    set_up_district()
    story()
  })
}

// Visits the office while nothing can be done with `path`, and returns the report.
fn visit_with_bad_spot(path: Str, options: Str = "") -> Text {
  main_host().edit_disk((edit disk) => disk.denied = [copy path])
  result = run_command("visit office bag {options}")
  main_host().edit_disk((edit disk) => disk.denied = [])
  expect result.exit_code == 1 and result.stdout.contains(path)
  result.stdout
}

test "one school's parcel that can't be read doesn't stop another's lessons and receipt" {
  with_district(() => {
    write_file("office/chaska/lesson", "for Chaska")
    _ = visit("office")
    write_file("office/pisac/lesson", "for Pisac")
    write_file("pisac/office/essay", "by Pisac")
    _ = visit("pisac")
    _ = visit_with_bad_spot(parcels_in("bag/to-chaska")[0])
    expect visit("pisac").contains("Confirmed as saved by office (1)")
    expect read_file("pisac/office/lesson") == "for Pisac"
  })
}
