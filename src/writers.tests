// Visits that are made while another program has a file open for writing.
import io
import server/scenarios { CommandResult, run_command, write_file }
import ./main
import ./scene { listing, set_up_district, visit }

with scenarios

fn with_district(story: fn()) {
  scenarios.run(main.main, autostart: false, () => {
    set_up_district()
    story()
  })
}

fn open_video() -> io.File { io.open_to_write("office/chaska/video.mp4") }

test "half a file doesn't travel, and holds up nothing else" {
  with_district(() => {
    write_file("office/chaska/worksheet", "sums")
    video = open_video()
    video.add("first half")
    expect run_command("visit office bag") == CommandResult {
      exit_code: 1,
      stdout: """
        == office and chaska ==
        Nothing arrived.
        Owed to chaska, until it confirms (1):
          #1 worksheet (in the folder)

        == office and pisac ==
        Nothing arrived.
        Nothing is owed.

        Problems (1):
          Couldn't queue chaska/video.mp4: it's open for writing. Close it, and visit again.

        """,
    }

    video.add(", second half")
    video.close()
    for station in ["office", "chaska"] { _ = visit(station) }
    expect listing("chaska/office") == ["video.mp4: first half, second half", "worksheet: sums"]
  })
}
