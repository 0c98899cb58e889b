// A file that's being updated, while its owner works on it and the visit is cut off.
import file_details
import io
import server/scenarios { main_host, read_file, remove_file, run_command, write_file }
import ./cuts { cut_in_anywhere, kill_anywhere, kill_at, last_operation }
import ./scene { copy_of, deny, files_in, restore, texts_in, visit, with_district }

with scenarios

const marks = "chaska/office/math/marks"

// Chaska has the old marks, and the new ones are in the bag.
fn with_update(story: fn()) {
  with_district(() => {
    write_file("office/chaska/math/marks", "old")
    for station in ["office", "chaska"] { _ = visit(station) }
    write_file("office/chaska/math/marks", "new")
    _ = visit("office")
    story()
  })
}

// The harm, at whatever moment. A kill leaves the disk just as it's seen here.
test "a file that's being updated always holds the old version or the new one" {
  set_time_limit(120s)
  run_as_written()
  with_update(() => {
    _ = cut_in_anywhere("visit chaska bag", () => {
      expect read_file(marks) is some("old" | "new")
      main_host().power_loss()
    })

    expect read_file(marks) is some("old" | "new")
    _ = visit("chaska")
    expect texts_in("chaska/office") == ["new"] and texts_in("chaska/earlier_versions") == ["old"]
  })
}

test "a line that's appended at any moment joins the others, and travels" {
  set_time_limit(120s)
  run_as_written()
  with_update(() => {
    is_cut_in =
      cut_in_anywhere("visit chaska bag", () => io.open_to_write(marks).add(", and a line"))
    if not is_cut_in { return }
    for station in ["chaska", "office"] { _ = visit(station) }
    at_school = texts_in("chaska/office")
    expect at_school.join("; ") is "new, and a line" | "old, and a line; new"
    expect texts_in("office/chaska").has(at_school[0])
  })
}

const incoming = "chaska/.courier/partners/office/incoming"

// Kills Chaska's visit just after its swap, and returns the path that the old file then has.
fn kill_after_swap() -> Text {
  (before, bag) = (copy_of("chaska"), copy_of("bag"))

  // The old file is there for more operations than this step.
  for operation in 200..last_operation by 20 {
    _ = kill_at(operation, "visit chaska bag")
    if texts_in(incoming) == ["old"] { return files_in(incoming)[0] }
    restore("chaska", before)
    restore("bag", bag)
  }

  panic("an update swaps")
}

test "an edit that was made just before the swap comes back after a kill, and is counted" {
  with_update(() => {
    write_file(kill_after_swap(), "old, and a line")
    expect run_command("status chaska").stdout.starts_with("office: 1 owed (15 bytes)")
    expect run_command("visit chaska bag").stdout.contains("#1 math/marks (in the folder)")
    expect texts_in("chaska/office") == ["old, and a line", "new"]
    expect texts_in("chaska/earlier_versions").is_empty()
  })
}

test "if both swapped versions are edited, both edits survive, and the report says where" {
  with_update(() => {
    write_file(kill_after_swap(), "old, and a line")
    write_file(marks, "new, and another")
    expect run_command("visit chaska bag").stdout
      .contains("Look for lost edits in earlier_versions/office/math/marks (before parcel 2).")
    expect texts_in("chaska/office") == ["new, and another", "new"]
    expect texts_in("chaska/earlier_versions") == ["old, and a line"]
  })
}

test "no edit is lost while a swap is undone, whenever another edit or a power cut comes" {
  set_time_limit(120s)
  run_as_written()
  with_update(() => {
    write_file(kill_after_swap(), "old, and a line")
    cuts_power = each(true, false)
    is_cut_in = cut_in_anywhere("visit chaska bag", () => {
      if cuts_power { main_host().power_loss() } else { io.open_to_write(marks).add(", and more") }
    })

    if not is_cut_in { return }
    _ = run_command("visit chaska bag")
    texts = texts_in("chaska/office") + texts_in("chaska/earlier_versions")
    expect texts.count(text => text.starts_with("old, and a line")) == 1 and texts.has("new")
    expect texts.any(text => text.ends_with(", and more")) != cuts_power
  })
}

test "an update that's taken away after a kill doesn't arrive again" {
  set_time_limit(120s)
  run_as_written()
  with_update(() => {
    if not kill_anywhere("visit chaska bag") { return }
    had_arrived = read_file(marks) == "new"
    remove_file(marks)
    _ = visit("chaska")
    expect read_file(marks) == if had_arrived { none } else { some("new") }
    expect texts_in("chaska/earlier_versions").count(text => text == "old") == Int(had_arrived)
  })
}

test "an update's copy that decays after a kill shows up nowhere" {
  set_time_limit(120s)
  run_as_written()
  with_update(() => {
    if not kill_anywhere("visit chaska bag") { return }
    for path in files_in(incoming) {
      if read_file(path) == "new" { write_file(path, "nEw") }
    }

    _ = run_command("visit chaska bag")
    expect texts_in("chaska/office") == ["new"] and texts_in("chaska/earlier_versions") == ["old"]
  })
}

test "a file whose old version can't be kept stays as it was, and holds up no other work" {
  with_update(() => {
    if each(true, false) { _ = kill_after_swap() }
    io.make_folders("chaska/earlier_versions/office/math")
    file_details.chmod("chaska/earlier_versions/office/math", 0o555)
    write_file("chaska/office/essay", "mine")
    report = run_command("visit chaska bag").stdout
    expect report.contains("Couldn't unpack #2 math/marks") and report.contains("#1 essay (in the")
    expect read_file(marks) == "old"
  })
}

test "an update whose folder can't be read after its swap waits, and is finished once it can" {
  with_update(() => {
    _ = kill_after_swap()
    deny(["chaska/office/math"])
    expect run_command("visit chaska bag").stdout.contains("Couldn't finish trading with office")
    deny([])
    expect visit("chaska").contains("Arrived (1):\n  #2 math/marks (updated;")
    expect texts_in("chaska/office") == ["new"] and texts_in("chaska/earlier_versions") == ["old"]
  })
}
