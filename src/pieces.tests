// What a visit leaves unfinished in the courier's folder, when that's snatched away.
import sim
import server/scenarios { main_host, read_file, run_command, write_file }
import ./main
import ./scene { files_in, kilobytes, set_up_district, visit }

with scenarios

fn with_district(story: fn()) {
  scenarios.run(main.main, autostart: false, () => {
    set_up_district()
    story()
  })
}

// As a real kill leaves it.
const piece_of_video = "bag/to-office/from-pisac/.000001-219a3f3fda495d0d2f1fc37976b3b6e3.parcel.c90c8338bc05f892.saving~"

test "a piece of a closed school's video doesn't keep another's homework out" {
  with_district(() => {
    write_file("chaska/office/homework", kilobytes(100))
    _ = visit("chaska", "--space 0")
    write_file(piece_of_video, kilobytes(580))
    main_host().edit_disk((edit disk) => disk.free_bytes = 60 * 1024)
    expect visit("chaska").ends_with("#1 homework (in the folder)\n")
    expect read_file(piece_of_video) is none
  })
}
