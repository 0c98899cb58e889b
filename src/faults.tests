// Visits that are killed, lose power, meet a failing disk, or run beside a user or another visit.
import file_details
import io
import tasks
import server/scenarios { main_host, read_file, remove_file, run_command, write_file }
import ./cuts { cut_in_anywhere, kill_anywhere, kill_at, last_operation }
import ./scene { FolderCopy, copy_of, deny, files_in, listing, restore, visit, with_district }

with scenarios

// What the next visit at Chaska will find in the bag, and what it has to leave in the two folders.
table Case | work: Str     | earlier: Str {
  fresh    | "math/a: new" | ""
  update   | "math/a: new" | "office/math/a (before parcel 2): old"
  two      | "math/a: new" | "office/math/a (parcel 1): old"
  same     | "math/a: new" | ""
  conflict | "math/a: mine, math/a (from office, parcel 1): new" | ""
}

fn prepare(case: Case) {
  if case is :update | :two {
    write_file("office/chaska/math/a", "old")
    _ = visit("office")
  }

  if case is :update { _ = visit("chaska") }
  if case is :same { write_file("chaska/office/math/a", "new") }
  if case is :conflict { write_file("chaska/office/math/a", "mine") }
  write_file("office/chaska/math/a", "new")
  _ = visit("office")
}

fn expect_unpacked(case: Case) {
  expect listing("chaska/office").join(", ") == case.work
  var earlier = listing("chaska/earlier_versions").join(", ")

  // If the newer of two can't be unpacked at first, the older comes in and is replaced later.
  if case is :two { earlier = earlier.replace("(before parcel 2)", "(parcel 1)") }
  expect earlier == case.earlier
}

fn interrupted_visit(station: Str) { _ = simulate(() => run_command("visit {station} bag")) }

// Whatever fails, the next visit finishes the work, even if the power fails in between.
fn expect_to_arrive_once(case: Case, can_swap: Bool = true) {
  with_district(() => {
    main_host().edit_disk((edit disk) => disk.supports_swaps = can_swap)
    prepare(case)
    old_bag = copy_of("bag")
    interrupted_visit("chaska")
    restore("bag", old_bag)
    report = visit("chaska")
    main_host().power_loss()
    expect_unpacked(case)

    // An arrival isn't taken for the teacher's own work.
    expect report.contains("confirms (1)") == (case is :same | :conflict)
    expect report.contains("Nothing is owed") == (case is not :same | :conflict)
    _ = visit("office")
    expect files_in("office/.courier/partners/chaska/queue").is_empty()
  })
}

test "a new file arrives once" {
  set_time_limit(120s)
  expect_to_arrive_once(:fresh)
}

test "an update arrives once" {
  set_time_limit(120s)
  expect_to_arrive_once(:update)
}

test "an update arrives once on a disk that can't swap two files" {
  set_time_limit(120s)
  expect_to_arrive_once(:update, can_swap: false)
}

test "two versions arrive once each" { expect_to_arrive_once(:two) }

test "a file that's here already isn't doubled" {
  set_time_limit(120s)
  expect_to_arrive_once(:same)
}

test "a conflicting copy arrives once" {
  set_time_limit(120s)
  expect_to_arrive_once(:conflict)
}

test "a file that the teacher takes away after an interrupted visit doesn't arrive again" {
  with_district(() => {
    prepare(:fresh)

    // A power cut can leave a file on the simulated disk with both its old name and its new. If the
    // new one is then deleted, no program can tell that the rename happened, and it arrives again.
    _ = simulate(except: [:power_loss], () => run_command("visit chaska bag"))
    seen = read_file("chaska/office/math/a")
    expect seen is none or seen == "new"
    remove_file("chaska/office/math/a")
    _ = run_command("visit chaska bag")
    expect read_file("chaska/office/math/a") == if seen is none { some("new") } else { none }
  })
}

test "what an interrupted visit confirms survives a power cut" {
  with_district(() => {
    prepare(:update)
    interrupted_visit("chaska")
    carried_away = copy_of("bag")
    main_host().power_loss()
    restore("bag", carried_away)
    _ = run_command("visit office bag")
    if files_in("office/.courier/partners/chaska/queue").is_empty() { expect_unpacked(:update) }
  })
}

test "an arrival is reported, by the visit that was interrupted or by the next" {
  with_district(() => {
    prepare(:fresh)
    first = simulate(() => run_command("visit chaska bag"))
    second = run_command("visit chaska bag")
    expect (first.stdout + second.stdout).contains("Arrived (1):\n  #1 math/a\n")
  })
}

test "a bag that's snatched while it's packed delivers sound work or none, and loses nothing" {
  with_district(() => {
    write_file("chaska/office/essay", "once upon a time")
    interrupted_visit("chaska")
    _ = run_command("visit office bag")
    expect listing("office/chaska").all(line => line == "essay: once upon a time")
    _ = visit("chaska")
    _ = visit("office")
    expect listing("office/chaska") == ["essay: once upon a time"]
    expect files_in("office/earlier_versions").is_empty()
    expect visit("chaska").ends_with("Nothing is owed.\n")
    expect files_in("bag/to-office") == ["bag/to-office/from-chaska/receipt"]
  })
}

// All in the bag that's neither from nor to Chaska.
fn mail_of_others() -> FolderCopy {
  copy_of("bag").filter(((path, _)) => not path.contains("-chaska/"))
}

test "whatever goes wrong at one school, the others' mail stays just as it was" {
  set_time_limit(120s)
  with_district(() => {
    _ = run_command("init chaska-2 chaska-2 office")
    _ = run_command("add office chaska-2")
    for school in ["chaska", "chaska-2", "pisac"] {
      write_file("{school}/office/essay", "by {school}")
      write_file("office/{school}/lesson", "for {school}")
    }

    for station in ["chaska", "chaska-2"] { _ = visit(station) }
    homework = copy_of("bag/to-office")
    _ = visit("office")
    restore("bag/to-office", homework)

    // Even mail that its owner would throw away is left to that owner.
    for folder in ["to-office/from-pisac", "to-pisac/from-office"] {
      for name in ["torn.parcel", "receipt"] { write_file("bag/{folder}/{name}", "?") }
    }

    before = mail_of_others()
    _ = simulate(() => run_command("visit chaska bag --space 0"))
    expect mail_of_others() == before
    expect listing("chaska/office")
      .all(line => line.starts_with("essay") or line == "lesson: for chaska")
  })
}

test "once the report is printed, the bag can be pulled out" {
  with_district(() => {
    prepare(:fresh)
    write_file("chaska/office/essay", "once upon a time")
    _ = visit("chaska")
    as_reported = copy_of("bag")
    main_host().power_loss()
    expect copy_of("bag") == as_reported
  })
}

test "an interrupted setup can be run again" {
  with_district(() => {
    _ = simulate(() => run_command("init lares lares office"))
    expect run_command("init lares lares office").exit_code == 0
    expect visit("lares").ends_with("Nothing is owed.\n")
  })
}

test "two visits at once unpack a parcel once" {
  with_district(() => {
    prepare(:conflict)
    write_file("second bag/README", "")
    restore("second bag", copy_of("bag"))
    other = each("visit chaska 'second bag'", "visit office bag")
    _ = simulate(
      only: [],
      () => tasks.all(() => run_command("visit chaska bag"), () => run_command(other)),
    )
    _ = visit("chaska")
    expect_unpacked(:conflict)
  })
}

test "a copy that decays between a kill and the next visit never shows up as homework" {
  set_time_limit(120s)
  run_as_written()
  with_district(() => {
    prepare(:fresh)
    if not kill_anywhere("visit chaska bag") { return }
    for path in files_in("chaska/.courier/partners/office/incoming") { write_file(path, "nEw") }
    _ = run_command("visit chaska bag")
    expect listing("chaska/office").all(line => line == "math/a: new")
    _ = visit("office")
    _ = visit("chaska")
    expect_unpacked(:fresh)
  })
}

test "a parcel that matched my file isn't confirmed unsaved if I edit that after a kill" {
  set_time_limit(120s)
  run_as_written()
  with_district(() => {
    prepare(:same)
    if not kill_anywhere("visit chaska bag") { return }

    // Once the checked copy is gone, the parcel has arrived, and the edit is just a newer version.
    if files_in("chaska/.courier/partners/office/incoming").is_empty() { return }
    write_file("chaska/office/math/a", "own")
    _ = run_command("visit chaska bag")
    expect listing("chaska/office") == ["math/a: own", "math/a (from office, parcel 1): new"]
  })
}

test "a parcel that matched a file I'd only just made isn't lost with that file in a power cut" {
  set_time_limit(120s)
  run_as_written()
  with_district(() => {
    prepare(:fresh)

    // Few programs sync what they save, but `write_file` does.
    io.make_folders("chaska/office/math", durable: false)
    io.save("chaska/office/math/a", "new", durable: false)
    if not cut_in_anywhere("visit chaska bag", () => main_host().power_loss()) { return }
    _ = run_command("visit chaska bag")
    expect_unpacked(:same)
  })
}

fn put_link_in_place_of_math() {
  io.remove_tree("chaska/office/math")
  file_details.make_symlink("../../elsewhere", "chaska/office/math")
}

test "a link that's made after a kill, where a lesson was going, doesn't stop my homework" {
  set_time_limit(120s)
  run_as_written()
  with_district(() => {
    prepare(:fresh)
    if not kill_anywhere("visit chaska bag") { return }
    put_link_in_place_of_math()
    write_file("chaska/office/essay", "once upon a time")
    expect run_command("visit chaska bag").stdout.contains("#1 essay (in the folder)")
  })
}

type Obstruction = link | file | denied
type Operation = Int where 100 <= it <= last_operation

// The harm, whatever is in the way.
test "an arrival that can't be moved holds up no other work, and comes once it can" (
  case: Case,
  obstruction: Obstruction,
  operation: Operation,
) {
  set_time_limit(120s)
  with_district(() => {
    prepare(case)
    if not kill_at(operation, "visit chaska bag") { return }
    if files_in("chaska/.courier/partners/office/incoming").is_empty() { return }

    // An update that has been swapped in has moved too. Then its folder has to be synced.
    is_swapped_in = case is :update and read_file("chaska/office/math/a") == "new"
    if is_swapped_in and obstruction is :denied { return }
    io.make_folders("chaska/office/math")
    io.rename("chaska/office/math", "aside")
    match obstruction {
      :link => put_link_in_place_of_math()
      :file => write_file("chaska/office/math", "")
      :denied => deny(["chaska/office/math"])
    }

    write_file("chaska/office/essay", "once upon a time")
    write_file("office/chaska/poem", "roses")
    for station in ["office", "chaska", "office"] { _ = run_command("visit {station} bag") }
    expect read_file("office/chaska/essay") == "once upon a time"
    expect read_file("chaska/office/poem") == "roses"

    deny([])
    io.remove("chaska/office/math")
    io.rename("aside", "chaska/office/math")
    _ = visit("chaska")
    expect listing("chaska/office").any(line => line.ends_with(": new"))
  })
}

test "an edit that's saved at any moment of a visit stays in the teacher's folder" {
  set_time_limit(120s)
  can_swap = each(true, false)
  with_district(() => {
    main_host().edit_disk((edit disk) => disk.supports_swaps = can_swap)
    prepare(:update)
    is_edited =
      cut_in_anywhere("visit chaska bag", () => write_file("chaska/office/math/a", "my edit"))
    if not is_edited { return }
    _ = visit("chaska")
    _ = visit("office")
    expect read_file("chaska/office/math/a") == "my edit"
    expect listing("office/chaska").any(line => line.ends_with("my edit"))
  })
}

fn append_line(path: Str) { write_file(path, "{read_file(path) else ""}, and a line") }

test "a line that's appended after a kill joins the file's other lines" {
  set_time_limit(120s)
  run_as_written()
  with_district(() => {
    prepare(:update)
    if not kill_anywhere("visit chaska bag") { return }
    append_line("chaska/office/math/a")
    _ = run_command("visit chaska bag")
    expect listing("chaska/office").join("; ") is "math/a: new, and a line"
      | "math/a: old, and a line; math/a (from office, parcel 2): new"
  })
}
