// Plays one history twice, the second time with wrong clocks and scrambled file times.
import random
import system { FileTime }
import server/scenarios { move_clock, remove_file }
import ./ends { End }
import ./scene { copy_of, files_in, listing, restore, visit, with_district }

with scenarios

const folders: List<Text> = ["office", "chaska", "bag"]

type Name = plan | marks

// All have the same size, so that an edit can leave a file's size and time as they were.
type Wording = one | two | six

type Step =
  | write(End, Name, Wording)
  | delete(End, Name)
  | visit(End, is_tight: Bool)
  | lose_the_bag

type Steps = List<Step> where it.size <= 16

// With this, even a short history has an update, a conflict and a file that both sides agree on.
const ending: List<Step> = [
  :write(:office, :plan, :one),
  :write(:chaska, :plan, :one),
  :write(:office, :marks, :one),
  :visit(:office, false),
  :visit(:chaska, false),
  :visit(:office, false),
  :write(:chaska, :plan, :two),
  :write(:office, :marks, :two),
  :write(:chaska, :marks, :six),
  :visit(:chaska, false),
  :visit(:office, false),
  :visit(:chaska, false),
]

// Returns all that the users saw: each report, and then their files.
fn play(steps: [Step], before_each_visit: fn()) -> List<Text> {
  var seen = List<Text>()
  for step in steps {
    match step {
      :write(end, name, wording) => end.write(wording.name, name.name)
      :delete(end, name) => remove_file("{end.folder}/{name.name}")
      :lose_the_bag => restore("bag", [])
      :visit(end, is_tight) => {
        before_each_visit()
        seen.push(visit(end.name, if is_tight { "--space 400" } else { "" }))
      }
    }
  }

  for end in End.all {
    seen.append(listing(end.folder) + listing("{end.name}/earlier_versions"))
  }

  seen
}

fn set_time(path: Str, seconds: Int) {
  time = FileTime.from_seconds(seconds)
  file_details.set_times(system.any_path(path), time, time)
  expect io.stat(system.any_path(path))?.modified == time
}

test "no clock or file time changes a report or a file" (steps: Steps, seed: Int, is_frozen: Bool) {
  set_time_limit(120s)
  with_district(() => {
    at_first = folders.map(folder => copy_of(folder))
    with_true_times = play(steps + ending, () => move_clock(1h))
    for at, folder in folders { restore(folder, at_first[at]) }

    // The times are all the same, or anywhere from 1970 to 2106.
    var rng = random.new(seed)
    with_wrong_times = play(steps + ending, () => {
      move_clock(24h * rng.between(-400, 400))
      for path in folders.flat_map(folder => files_in(folder)) {
        set_time(path, if is_frozen { 315_532_800 } else { rng.below(1 << 32) })
      }
    })

    expect with_wrong_times == with_true_times
  })
}
