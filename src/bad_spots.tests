// A courier's folder with one file or folder that can't be read, changed or removed, as on a stick
// that was pulled out while it was written.
import server/scenarios { read_file, run_command, write_file }
import ./scene { copy_of, deny, files_in, kilobytes, parcels_in, restore, visit, with_district }

with scenarios

// Visits the office while nothing can be done with `path`, and returns the report.
fn visit_with_bad_spot(path: Str, options: Str = "") -> Text {
  deny([copy path])
  report = run_command("visit office bag {options}").stdout
  deny([])
  report
}

test "one school's parcel that can't be read doesn't stop another's lessons and receipt" {
  with_district(() => {
    write_file("office/chaska/lesson", "for Chaska")
    _ = visit("office")
    write_file("office/pisac/lesson", "for Pisac")
    write_file("pisac/office/essay", "by Pisac")
    _ = visit("pisac")
    spot = parcels_in("bag/to-chaska")[0]
    expect visit_with_bad_spot(spot).contains("{spot}: access is denied")
    expect visit("pisac").contains("Confirmed as saved by office (1)")
    expect read_file("pisac/office/lesson") == "for Pisac"
  })
}

const schools: List<Text> = ["chaska", "pisac"]

// Leaves all that a pocket can hold: a parcel that's confirmed, one that's owed, one that's too
// large for the next visit, one that's torn, a write that was cut off, and a receipt.
fn fill_the_bag() {
  for school in schools { write_file("office/{school}/a confirmed", "") }
  _ = visit("office")
  old_bag = copy_of("bag")
  for station in ["chaska", "pisac", "office"] { _ = visit(station) }
  for school in schools {
    write_file("office/{school}/b lesson", "owed")
    write_file("office/{school}/c film", kilobytes(20))
  }

  _ = visit("office")
  restore("bag", copy_of("bag") + old_bag.filter(file => file.0.ends_with(".parcel")))
  for school in schools {
    for name in ["torn.parcel", ".trial"] { write_file("bag/to-{school}/from-office/{name}", "?") }
  }
}

fn is_in(path: Str, spot: Str) -> Bool { path == spot or path.starts_with("{spot}/") }

// The harm, wherever the spot is.
test "a bad spot holds up only the mail that's in it" {
  with_district(() => {
    fill_the_bag()
    before = copy_of("bag")
    spots = files_in("bag")
      + schools.map(school => "bag/to-{school}")
      + schools.map(school => "bag/to-{school}/from-office")
    expect spots.size == 19
    spot = spots[each(0..19)]

    // A visit with no bad spot shows what should travel.
    for school in schools { write_file("office/{school}/d new", "new") }
    _ = visit("office", "--space 10K")
    wanted = files_in("bag").filter(path => path.contains("/from-office/"))
    expect wanted.size == 6
    restore(
      "bag",
      before.filter(((path, _)) => "bag/{path}" == spot or not wanted.has("bag/{path}")),
    )

    _ = visit_with_bad_spot(spot, "--space 10K")
    for path in wanted { expect is_in(path, spot) or files_in("bag").has(path) }
  })
}

test "a bad spot where the disk's limit is tried holds up nothing" {
  with_district(() => {
    for (path, size) in [("pisac/a", 3), ("pisac/b", 2), ("chaska/a", 4), ("chaska/b", 2)] {
      write_file("office/{path}", kilobytes(size))
    }

    _ = visit_with_bad_spot("bag/to-chaska/from-office/.trial", "--space 6K")
    expect parcels_in("bag/to-pisac").size == 2
  })
}
