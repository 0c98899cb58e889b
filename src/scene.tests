// Helpers for tests that run the real main on a simulated machine. The office and two schools each
// have a home there, named after them, and the courier's folder is `bag`.
import server/scenarios {
  CommandResult, main_host, read_file_bytes, remove_file, run_command, write_file,
}
import ./main

// Runs a story on a machine that has no station yet.
pub fn with_machine(story: fn()) { scenarios.run(main.main, autostart: false, story) }

// Pisac leads the office's first trip.
pub fn with_district(story: fn()) {
  with_machine(() => {
    set_up_district()
    story()
  })
}

pub fn set_up_district() {
  expect run_command("init office office chaska pisac").exit_code == 0
  expect run_command("init chaska chaska office").exit_code == 0
  expect run_command("init pisac pisac office").exit_code == 0
  write_file("bag/README", "Please carry me to the office.")
}

// Sets up a third school, and makes it the office's partner.
pub fn add_lares() {
  expect run_command("init lares lares office").exit_code == 0
  expect run_command("add office lares").exit_code == 0
}

// Makes a visit that has no problems, and returns its report.
pub fn visit(station: Str, options: Str = "", folder: Str = "bag") -> Text {
  result = run_command("visit {station} {folder} {options}")
  expect result == CommandResult { stdout: result.stdout }
  result.stdout
}

// The office writes a file for Chaska, and packs it.
pub fn office_sends(name: Str, text: Str) {
  write_file("office/chaska/{name}", text)
  _ = visit("office")
}

// Visits the office with room for one lesson of 3 KB, and returns the school that gets it.
pub fn leader(options: Str = "", folder: Str = "bag") -> Text {
  _ = visit("office", "--space 5K {options}", folder)
  recipient_in(folder)
}

// Returns the station that a folder's only parcel is for.
pub fn recipient_in(folder: Str) -> Text {
  [parcel] = parcels_in(folder) else panic("there's room for just one")
  copy parcel.trim_prefix("{folder}/to-").cut('/').0
}

// Nothing can be done with these paths, until this is called with others.
pub fn deny(paths: [Text]) {
  main_host().edit_disk((edit disk) => disk.denied = copy paths)
}

pub fn set_free_space(bytes: Int) {
  main_host().edit_disk((edit disk) => disk.free_bytes = bytes)
}

// Returns the paths of all the files below a folder, sorted.
pub fn files_in(folder: Str) -> List<Text> {
  main_host()
    .edit_disk(disk => disk.files.keys().filter(path => path.starts_with("{folder}/")))
    .sorted()
}

pub fn parcels_in(folder: Str) -> List<Text> {
  files_in(folder).filter(path => path.ends_with(".parcel"))
}

// Flips a bit of the byte at `at`, which counts from the end if it's negative.
pub fn damage(path: Str, at: Int) {
  var contents = read_file_bytes(path) else panic("there's no {path}")
  contents[at.floor_mod(contents.size)] ^= 1
  write_file(path, contents)
}

// A folder's files at one moment, by their paths below it.
pub type FolderCopy = List<(Text, List<u8>)>

pub fn copy_of(folder: Str) -> FolderCopy {
  files_in(folder)
    .map(path => (copy path[folder.size + 1..], read_file_bytes(path) else panic("{path}")))
}

// Replaces the files below `folder`. An empty copy of the bag stands for a trip that was lost.
pub fn restore(folder: Str, saved: FolderCopy) {
  for path in files_in(folder) { remove_file(path) }
  for (path, contents) in saved { write_file("{folder}/{path}", contents) }
}

pub fn texts_in(folder: Str) -> List<Text> { copy_of(folder).map(file => file.1.utf8_lossy()) }

// Returns a line for each text file below `folder`, with its path and its contents.
pub fn listing(folder: Str) -> List<Text> {
  copy_of(folder).map(((path, contents)) => "{path}: {contents.utf8_lossy()}")
}

// The room that the office's mail takes on a disk that has blocks of this size.
pub fn room_taken(block: Size) -> Int {
  copy_of("bag")
    .filter(file => file.0.contains("/from-office/"))
    .sum(file => file.1.size.round_up(block))
}

pub fn kilobytes(count: Size) -> Text { "x".repeat(count * 1024) }
