// A station whose own disk has too little room for all that it has to copy.
import server/scenarios { main_host, run_command, write_file }
import ./main
import ./scene { files_in, kilobytes, parcels_in, set_up_district, visit }

with scenarios

fn with_district(story: fn()) {
  scenarios.run(main.main, autostart: false, () => {
    set_up_district()
    story()
  })
}

fn set_free_space(bytes: Int) {
  main_host().edit_disk((edit disk) => disk.free_bytes = bytes)
}

// They come to 1,600 KB.
fn write_lessons() {
  for number in 0..80 { write_file("office/chaska/{number}", kilobytes(20)) }
}

// There's room for all but ten of the lessons.
const free = 70 * 20 * 1024 + 2000

test "a school whose disk can't hold all the lessons gets some, and still sends homework" {
  with_district(() => {
    write_lessons()
    _ = visit("office")
    set_free_space(free)
    expect run_command("visit chaska bag").stdout.contains("the disk is full")
    write_file("chaska/office/essay", "once upon a time")
    expect run_command("visit chaska bag").stdout.contains("#1 essay (in the folder)")
    expect files_in("chaska/office").size > 1
  })
}

test "an office whose disk can't hold copies of all the lessons sends some" {
  with_district(() => {
    write_lessons()
    set_free_space(free)
    expect run_command("visit office bag").stdout.contains("the disk is full")
    expect not parcels_in("bag").is_empty()
  })
}
