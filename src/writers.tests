// Visits that are made while another program has a file open for writing.
import io
import tasks
import server/scenarios { CommandResult, read_file, run_command, write_file }
import ./cuts { cut_in_anywhere }
import ./scene { listing, texts_in, visit, with_district }

with scenarios

fn open_video() -> io.File { io.open_to_write("office/chaska/video.mp4") }

test "half a file doesn't travel, and holds up nothing else" {
  with_district(() => {
    write_file("office/chaska/worksheet", "sums")
    video = open_video()
    video.add("first half")
    expect run_command("visit office bag") == CommandResult {
      exit_code: 1,
      stdout: """
        == office and chaska ==
        Nothing arrived.
        Owed to chaska, until it confirms (1):
          #1 worksheet (in the folder)

        == office and pisac ==
        Nothing arrived.
        Nothing is owed.

        Problems (1):
          Couldn't queue chaska/video.mp4: it's open for writing. Close it, and visit again.

        """,
    }

    video.add(", second half")
    video.close()
    for station in ["office", "chaska"] { _ = visit(station) }
    expect listing("chaska/office") == ["video.mp4: first half, second half", "worksheet: sums"]
  })
}

test "a file is queued as it stands where the system can't tell whether it's open" {
  with_district(() => {
    video = open_video()
    FileInfo.has_writer_in.answer_next(each(:unknown, :failed(:unsupported)))
    expect visit("office").contains("#1 video.mp4 (in the folder)")
    video.close()
  })
}

test "an arrival waits for an edit that's held back, and then both copies survive" {
  with_district(() => {
    write_file("chaska/office/video.mp4", "theirs")
    _ = visit("chaska")
    video = open_video()
    video.add("mine")
    expect run_command("visit office bag").stdout.contains("Couldn't unpack #1 video.mp4")
    video.close()
    _ = visit("office")
    expect listing("office/chaska")
      == ["video (from chaska, parcel 1).mp4: theirs", "video.mp4: mine"]
  })
}

// Takes the bag to Chaska, and returns every version that has ever arrived there, sorted.
fn delivered() -> List<Text> {
  _ = visit("chaska")
  (texts_in("chaska/office") + texts_in("chaska/earlier_versions")).sorted()
}

data Day { adds_to_it: Bool, is_left_open: Bool, has_trip: Bool }
type Days = List<Day> where 3 <= it.size <= 8

// The harm, whenever the file is open.
test "just the versions that a visit found closed arrive, and each other is reported" (days: Days) {
  set_time_limit(120s)
  with_district(() => {
    var text = "", finished = List<Text>()
    for day in days {
      var video = some(open_video())
      if day.adds_to_it {
        open_video().add("x")
        text += "x"
      }

      if not day.is_left_open {
        video = none
        finished.push_unique(text)
      }

      is_held_back = not finished.has(text)
      result = run_command("visit office bag")
      expect result.exit_code == if is_held_back { 1 } else { 0 }
      expect result.stdout.contains("open for writing") == is_held_back
      if take video is some(file) { file.close() }
      if day.has_trip { expect delivered() == finished }
    }

    expect delivered() == finished
  })
}

fn write_video_until_told() {
  video = open_video()
  video.add("first half")
  while read_file("finish") is none { _ = tasks.sleep(100ms) }
  video.add(", second half")
}

fn finish_video() {
  write_file("finish", "")
  _ = tasks.sleep(1s)
}

test "half a file doesn't travel, whatever moment of the visit it's finished at" {
  set_time_limit(120s)
  run_as_written()
  with_district(() => {
    _ = tasks.all(
      () => write_video_until_told(),
      () => {
        _ = tasks.sleep(1s)
        _ = cut_in_anywhere("visit office bag", () => finish_video())
        finish_video()
      },
    )

    _ = visit("office")
    expect delivered() == ["first half, second half"]
  })
}
