// Rehearses a school year of bad trips between the office and two schools. The model knows only
// what people wrote, what they wrote over, and the files that they can see.
import random { Rng }
import server/scenarios {
  main_host, move_clock, read_file, read_file_bytes, remove_file, run_command, write_file,
}
import ./cuts { cut_in_at }
import ./scene { FolderCopy, copy_of, damage, files_in, restore, texts_in, visit, with_district }

with scenarios

const weeks = 40

// Both sides change the first two, and only the office changes the third.
const file_names: List<Text> = ["marks.csv", "math/homework.txt", "lesson.txt"]

// One end of a shared folder.
table End       | station: Str | partner: Str {
  office_chaska | "office"     | "chaska"
  office_pisac  | "office"     | "pisac"
  chaska        | "chaska"     | "office"
  pisac         | "pisac"      | "office"
}

table End.other(self) -> End {
  :office_chaska => :chaska
  :office_pisac  => :pisac
  :chaska        => :office_chaska
  :pisac         => :office_pisac
}

fn End.folder(self) -> Text { "{@station}/{@partner}" }
fn End.earlier(self) -> Text { "{@station}/earlier_versions/{@partner}" }

// Something that a person wrote. No two have the same text. It's owed once it has been through a
// visit that wasn't cut off.
type Work { author: End, path: Text, past: List<Text>, is_owed: Bool = false }

type Year {
  rng: Rng,
  works: Map<Text, Work> = Map(),      // by their texts
  erased: List<(End, Text)> = [],      // the texts that people wrote over or deleted
  last_seen: Map<Text, Text> = Map(),  // by path
  old_bags: List<FolderCopy> = [],
}

fn Year.pick<T: Copy>(edit self, choices: [T]) -> T { choices[@rng.below(choices.size)] }

fn Year.work_on_a_file(edit self) {
  end = @pick(End.all)
  name = @pick(if end.station == "office" { file_names[..] } else { file_names[..2] })
  path = "{end.folder()}/{name}"
  if read_file(path) is some(text) { @erased.push((end, text)) }
  if name != "lesson.txt" and @rng.chance(0.15) { return remove_file(path) }

  text = "work {@works.size} {"x".repeat(@rng.below(600))}"
  past: List<Text> = if @last_seen.get(path) is some(base) {
    @works[base].past + [copy base]
  } else {
    []
  }

  write_file(path, text)
  @works[text] = Work { author: end, path, past }
  @last_seen[path] = text
}

fn Year.stop_at(edit self, station: Str) {
  command = "visit {station} bag {@pick<Str>(["", "", "--space 2K"])}"
  if @rng.chance(0.3) {
    cuts_power = @rng.chance(0.5)
    _ = cut_in_at(@rng.between(1, 600), command, () => {
      if cuts_power { main_host().power_loss() } else { main_host().kill() }
    })
  } else {
    expect run_command(command).exit_code is 0 | 1
    for text, edit work in @works {
      if work.author.station == station and read_file(work.path) == text[..] { work.is_owed = true }
    }
  }

  for end in End.all {
    if end.station == station { @inspect(end) }
  }
}

fn Year.on_the_road(edit self) {
  @old_bags.push(copy_of("bag"))
  files = files_in("bag").filter(path => read_file_bytes(path)?.size != 0)
  match @rng.below(10) {
    0 => restore("bag", [])
    1 => restore("bag", @pick(copy @old_bags))
    2 | 3 if not files.is_empty() => damage(@pick(files), @rng.below(1000))
    4 => move_clock(24h * @rng.between(-400, 400))
    else => {}
  }
}

// All that has ever been at this end: what's there now, and what people erased.
fn Year.history(self, end: End) -> List<Text> {
  texts_in(end.folder())
    + texts_in(end.earlier())
    + @erased.filter(item => item.0 == end).map(item => item.1)
}

// The rules that hold after every stop.
fn Year.inspect(edit self, end: End) {
  history = @history(end)
  for text in history {
    expect @works.get(text) is some(work) and (work.author == end or work.author == end.other())
    expect history.count(each => each == text) == 1
  }

  for text, work in @works {
    if work.author == end { expect history.has(text) }
  }

  for path in files_in(end.folder()) {
    @last_seen[copy path] = read_file(path) else panic("it's listed")
  }
}

// The rules that hold once the trips have gone well.
fn Year.inspect_at_the_end(self, end: End) {
  history = @history(end)
  for text, work in @works {
    if work.author == end.other() and work.is_owed { expect history.has(text) }
  }

  // Work only leaves the shared folder for something that was made from it.
  for text in texts_in(end.earlier()) { expect history.any(later => @works[later].past.has(text)) }
  expect read_file("{end.folder()}/lesson.txt") == read_file("{end.other().folder()}/lesson.txt")
}

fn rehearse(seed: Int) {
  var year = Year { rng: random.new(seed) }
  for _ in 0..weeks {
    for _ in 0..year.rng.below(9) { year.work_on_a_file() }
    for station in ["office", "chaska", "pisac"] {
      if year.rng.chance(0.8) { year.stop_at(station) }
      year.on_the_road()
    }
  }

  restore("bag", [])
  for _ in 0..3 {
    for station in ["office", "chaska", "pisac"] { _ = visit(station) }
  }

  for end in End.all {
    year.inspect(end)
    year.inspect_at_the_end(end)
    expect visit(end.station).ends_with("Nothing arrived.\nNothing is owed.\n")
  }

  // The year wasn't a quiet one.
  expect files_in("office/chaska").any(path => path.contains("(from chaska"))
  expect not files_in("chaska/earlier_versions").is_empty()
}

test "a school year of bad trips loses nothing and doubles nothing" {
  set_time_limit(300s)
  seed = each(1..=12)
  with_district(() => rehearse(seed))
}
