// An office whose lessons could fill the stick, while a school waits for room to send homework.
import server/scenarios { read_file, write_file }
import ./main
import ./scene { copy_of, kilobytes, parcels_in, set_up_district, visit }

with scenarios

fn with_district(story: fn()) {
  scenarios.run(main.main, autostart: false, () => {
    set_up_district()
    story()
  })
}

// Queues new work and takes in arrivals. Either asks the home's disk about its room.
fn catch_up(station: Str) { _ = visit(station, "--space 0") }

// The simulated machine has one disk, so this gives the answer that a stick of this size would.
fn visit_stick(station: Str, capacity: Size, options: Str = "") -> Text {
  if not parcels_in("bag/to-{station}").is_empty() { catch_up(station) }
  used = copy_of("bag").sum(file => file.1.size.round_up(512))
  Disk.free_space.answer_next(:ok(max(capacity - used, 0)))
  visit(station, options)
}

// The courier goes back and forth, and never reaches another school.
fn shuttle_to_chaska(trips: Size, capacity: Size) {
  catch_up("office")
  _ = visit_stick("office", capacity)
  catch_up("chaska")
  for _ in 0..trips {
    for station in ["chaska", "office"] { _ = visit_stick(station, capacity) }
  }
}

test "a closed school's lessons don't keep another's homework out" {
  with_district(() => {
    for number in 0..30 { write_file("office/pisac/{number}", kilobytes(10)) }
    write_file("chaska/office/homework", kilobytes(30))
    shuttle_to_chaska(12, 200_000)
    expect read_file("office/chaska/homework")?.size == 30 * 1024
  })
}
