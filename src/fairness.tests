// Draws histories of work, visits and folders, and checks who gets the room. The model is written
// from NOTES.md's rules, and takes only the list of what's owed from the program.
import server/scenarios {
  main_host, read_file, read_file_bytes, remove_file, run_command, write_file,
}
import ./scene {
  FolderCopy, copy_of, damage, files_in, parcels_in, restore, room_taken, set_free_space, visit,
  with_district,
}

with scenarios

// In the office's order. Lares isn't a partner until it's added.
type School = chaska | pisac | lares

// Sizes are in units, and the room has some bytes to spare for the parcels' labels.
const unit = 16_000
const room = 5
const largest_file = 4

// A sixteenth is headroom, and there's some to spare for labels, receipts and ledgers.
const disk_size = room * unit * 16 / 15 + 5000

table Work     | units: Size | can_travel: Bool {
  note         | 1           | true
  lesson       | 2           | true
  book         | 4           | true
  film         | 6           | false  // It's larger than the room.
  video        | 5           | false  // It's larger than the disk's largest file.
  spoiled_note | 1           | false  // These two have no sound copy left.
  spoiled_book | 4           | false
}

table Kind | folder: Str {
  ordinary | ""
  urgent   | "urgent/"
}

// Returns the report. The simulated machine has one disk, so its limit is lifted for a visit that
// only queues. With no `space`, the disk says that it has the usual room.
fn run_office_visit(space: Size?) -> Text {
  if space != 0 { limit_files_to(largest_file * unit + 1500) }
  if space is none {
    Disk.free_space.answer_next(:ok(disk_size - room_taken(512)))
  }

  option = if space is some(units) { "--space {units * unit + 1500}" } else { "" }
  result = run_command("visit office bag {option}")
  limit_files_to(1 << 30)
  result.stdout
}

// What sets the room. A disk that overstates it stands for one with large blocks.
type Limit = option | disk | disk_that_overstates

fn visit_office_within(limit: Limit) {
  free = disk_size - room_taken(1)
  match limit {
    :option => {
      _ = run_office_visit(room)
      return
    }
    :disk => {}
    :disk_that_overstates => Disk.free_space.answer_next(:ok(free + room * unit))
  }

  // The home is on the same disk, so the copies that this visit would sweep mustn't add to the
  // room.
  for school in School.all {
    arrived = copy_of("{school.name}/office").map(file => file.1)
    for path in files_in("office/.courier/partners/{school.name}/queue") {
      if arrived.any(contents => read_file_bytes(path) == contents) { remove_file(path) }
    }
  }

  set_free_space(free)
  _ = run_office_visit(100 * room)
  set_free_space(1 << 30)
}

fn limit_files_to(size: Int) {
  main_host().edit_disk((edit disk) => disk.max_file_size = size)
}

// The office's visit whose receipts a folder has, and whether a school has had it since.
type Past { left_by: Int? = none, has_traveled: Bool = false }
type SpareBag { files: FolderCopy = [], past: Past = Past {} }

type District {
  partners: List<School> = [:chaska, :pisac],
  works: Map<Text, Work> = Map(),  // by file name
  leads: Map<Int, Size> = Map(),   // by the office's latest visit to each folder
  owed: List<Text> = [],           // as the office's latest report lists it
  last_passed_to: Size = 0,
  visits: Int = 0,
  past: Past = Past {},  // the bag's
  spare: SpareBag = SpareBag {},
}

fn District.new() -> District {
  expect run_command("init lares lares office").exit_code == 0
  District {}
}

fn District.add_lares(edit self) {
  expect run_command("add office lares").exit_code == 0
  @partners.push_unique(:lares)
}

// Names of one kind sort in the order that they were made.
fn District.write(edit self, school: School, work: Work, kind: Kind = :ordinary) {
  name = "{kind.folder}{@works.size.zero_pad(3)}-{school.name}-{work.name}"
  contents = name.pad_end(work.units * unit)
  write_file("office/{school.name}/{name}", contents)
  @works[name] = work
  if work is :video | :spoiled_note | :spoiled_book { @visit_office(0) }
  if work is :spoiled_note | :spoiled_book {
    remove_file("office/{school.name}/{name}")
    for path in files_in("office/.courier/partners/{school.name}/queue") {
      if read_file(path) == contents { damage(path, 0) }
    }
  }
}

fn in_turns(files: [Text], schools: [School]) -> List<Text> {
  var queues = schools.map(school => files.filter(name => name.contains(school.name)))
  var ranking = List<Text>()
  while queues.any(queue => not queue.is_empty()) {
    for edit queue in queues {
      if not queue.is_empty() { ranking.push(queue.remove(0)) }
    }
  }

  ranking
}

// Returns the files that should travel.
fn District.load(self, owed: [Text], lead: Size, units: Size, leaves_half: Bool) -> List<Text> {
  schools = @partners[lead..] + @partners[..lead]
  able = owed.filter(name => @works[name].can_travel)
  var ranking = in_turns(able.filter(name => name.contains("/")), schools)
    + in_turns(able.filter(name => not name.contains("/")), schools)
  if able.first_where(name => name.contains(schools[0].name)) is some(oldest) {
    if leaves_half and 2 * @works[oldest].units > units { return [oldest] }
    ranking = [oldest] + ranking.filter(name => name != oldest)
  }

  var packed = List<Text>(), left: Int = if leaves_half { units / 2 } else { units }
  for name in ranking {
    if @works[name].units > left { continue }
    left -= @works[name].units
    packed.push(name)
  }

  packed.sorted()
}

fn District.settle_lead(edit self) -> Size {
  known = if @past.left_by is some(latest) { @leads.swap_remove(latest) } else { none }
  if known is some(lead) and not @past.has_traveled { return lead }
  @last_passed_to = ((known else @last_passed_to) + 1) % @partners.size
  @last_passed_to
}

fn District.visit_office(edit self, space: Size? = room) {
  lead = @settle_lead()
  @visits += 1
  @leads[@visits] = lead
  @past = Past { left_by: @visits }

  lines = run_office_visit(space).lines().map(line => copy line)
  written = @works.keys()
  @owed = lines.flat_map(line => written.filter(name => line.contains(" {name} (")))
  packed = @owed.filter(name => lines.any(line => line.ends_with("{name} (in the folder)")))
  leaves_half = space is none and lines.any(line => line.starts_with("Still to come"))
  expect packed.sorted() == @load(@owed, lead, space else room, leaves_half)
  expect parcels_in("bag").size == packed.size
}

fn District.visit_school(edit self, school: School) {
  _ = visit(school.name)
  @past.has_traveled = true
}

type Step =
  | write(School, Work, Kind)
  | visit_office
  | visit_school(School)
  | empty_the_folder
  | copy_the_folder
  | swap_folders
  | add_lares

fn District.take_step(edit self, step: Step) {
  match step {
    :write(school, work, kind) => if @partners.has(school) { @write(school, work, kind) }
    :visit_office => @visit_office()
    :visit_school(school) => @visit_school(school)
    :empty_the_folder => {
      restore("bag", [])
      @past = Past {}
    }
    :copy_the_folder => @spare = SpareBag { files: copy_of("bag"), past: @past }
    :swap_folders => {
      other = replace(edit @spare, SpareBag { files: copy_of("bag"), past: @past })
      restore("bag", other.files)
      @past = other.past
    }
    :add_lares => {
      @add_lares()
      @write(:lares, :book)
    }
  }
}

type Steps = List<Step> where it.size <= 20

test "each visit packs what the rule says" (steps: Steps) {
  set_time_limit(120s)
  with_district(() => {
    var district = District.new()

    // No two books fit together, so the folder shows who leads.
    for school in [School.chaska, School.pisac] { district.write(school, :book) }
    district.visit_office()
    for step in steps { district.take_step(step) }
    district.visit_office()
  })
}

type Move = carry | empty | duplicate | swap
type Moves = List<Move> where 6 <= it.size <= 12

// Few of the histories above come back to a folder.
test "each folder is led as the rule says" (moves: Moves) {
  set_time_limit(120s)
  with_district(() => {
    var district = District.new()
    district.add_lares()
    for school in School.all { district.write(school, :book) }
    for move in moves {
      district.take_step(match move {
        :carry => :visit_school(:chaska)
        :empty => :empty_the_folder
        :duplicate => :copy_the_folder
        :swap => :swap_folders
      })

      if move is :carry { district.write(:chaska, :book) }
      district.visit_office()
    }
  })
}

type Backlog = List<(School, Work, Kind)> where it.size <= 9
type Visits = Int where 1 <= it <= 4

type Queues = List<(School, Work, Kind)> where 6 <= it.size <= 14

// Longer queues than most histories have, with each partner leading once.
test "a parcel that can't travel changes nothing for the others" (queued: Queues) {
  set_time_limit(120s)
  with_district(() => {
    var district = District.new()
    district.add_lares()
    for (school, work, kind) in queued { district.write(school, work, kind) }
    for _ in School.all {
      district.take_step(:empty_the_folder)
      for _ in 0..2 { district.visit_office() }
    }
  })
}

test "without --space, half the room is left for what's still to come" (queued: Queues) {
  set_time_limit(120s)
  with_district(() => {
    var district = District.new()
    district.add_lares()
    for (school, work, kind) in queued { district.write(school, work, kind) }
    district.visit_office(0)
    district.visit_office(none)
    write_file("chaska/office/homework", "")
    _ = visit("chaska", "--space 0")
    district.past.has_traveled = true
    for _ in School.all {
      for _ in 0..2 { district.visit_office(none) }
      district.take_step(:empty_the_folder)
    }
  })
}

// The harm, whatever the rule is.
test "a school that's reached waits three trips at most for its oldest parcel" (
  backlog: Backlog,
  visits_before_trips: [Visits; 6],
  never_reached: School?,
  limit: Limit,
) {
  set_time_limit(120s)
  with_district(() => {
    var district = District.new()
    district.add_lares()
    for (school, work, kind) in backlog { district.write(school, work, kind) }
    for school in School.all {
      for _ in 0..2 { district.write(school, :book) }
    }

    district.visit_office(0)
    var trips_waited = Map<Text, Int>()
    for visits in visits_before_trips {
      visit_office_within(limit)
      packed = parcels_in("bag")
      for _ in 1..visits {
        visit_office_within(limit)
        expect parcels_in("bag") == packed
      }

      for school in School.all {
        if school == never_reached { continue }
        oldest = district.oldest_to_come(school)
        _ = visit(school.name)
        if oldest is some(name) and district.oldest_to_come(school) == oldest {
          trips_waited.increment(name)
          expect trips_waited[name] < School.all.size
        }
      }
    }
  })
}

fn District.oldest_to_come(self, school: School) -> Text? {
  arrived = files_in("{school.name}/office")
  @owed
    .filter(name => name.contains(school.name) and not arrived.any(path => path.ends_with(name)))
    .first_where(name => @works[name].can_travel)
}
