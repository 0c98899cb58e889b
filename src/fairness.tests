// Draws histories of work, visits and folders, and checks who gets the room. The model is written
// from README.md's rule, and takes only the list of what's owed from the program.
import server/scenarios { run_command, write_file }
import ./main
import ./scene { FolderCopy, copy_of, files_in, parcels_in, restore, set_up_district, visit }

with scenarios

// In the office's order. Lares isn't a partner until it's added.
type School = chaska | pisac | lares

// Sizes are in units, and the room has some bytes to spare for the parcels' labels.
const unit = 2000
const room = 5
const office_visit = "visit office bag --space {room * unit + 1500}"

table Work | units: Size {
  note     | 1
  lesson   | 2
  book     | 4
}

type Folder { files: FolderCopy = [], left_by: Int? = none }

type District {
  partners: List<School> = [:chaska, :pisac],
  works: Map<Text, Work> = Map(),  // by file name
  lead: Size = 0,
  visits: Int = 0,
  left_by: Int? = none,  // the office's visit that left the bag as it is
  spare: Folder = Folder {},
}

fn District.new() -> District {
  set_up_district()
  expect run_command("init lares lares office").exit_code == 0
  District {}
}

fn District.add_lares(edit self) {
  expect run_command("add office lares").exit_code == 0
  @partners.push_unique(:lares)
}

// Returns the new file's name. Names sort in the order that they were made.
fn District.write(edit self, school: School, work: Work) -> Text {
  name = "{@works.size.zero_pad(3)}-{school.name}-{work.name}"
  write_file("office/{school.name}/{name}", "x".repeat(work.units * unit))
  @works[name] = work
  name
}

// Returns the files that should travel.
fn District.load(self, owed: [Text]) -> List<Text> {
  schools = @partners[@lead..] + @partners[..@lead]
  var queues = schools.map(school => owed.filter(name => name.contains(school.name)))
  var packed = List<Text>(), left: Int = room
  while queues.any(queue => not queue.is_empty()) {
    for edit queue in queues {
      if queue.is_empty() { continue }
      name = queue.remove(0)
      if @works[name].units > left { continue }
      left -= @works[name].units
      packed.push(name)
    }
  }

  packed.sorted()
}

fn District.visit_office(edit self) {
  if @left_by != @visits { @lead = (@lead + 1) % @partners.size }
  @visits += 1
  @left_by = @visits

  lines = run_command(office_visit).stdout.lines().map(line => copy line)
  owed = @works.keys().filter(name => lines.any(line => line.contains("{name} (")))
  packed = owed.filter(name => lines.any(line => line.ends_with("{name} (in the folder)")))
  expect packed == @load(owed)
  expect parcels_in("bag").size == packed.size
}

fn District.visit_school(edit self, school: School) {
  _ = visit(school.name)
  @left_by = none
}

type Step =
  | write(School, Work)
  | visit_office
  | visit_school(School)
  | empty_the_folder
  | swap_folders
  | add_lares

fn District.take_step(edit self, step: Step) {
  match step {
    :write(school, work) => if @partners.has(school) { _ = @write(school, work) }
    :visit_office => @visit_office()
    :visit_school(school) => @visit_school(school)
    :empty_the_folder => {
      restore("bag", [])
      @left_by = none
    }
    :swap_folders => {
      other = replace(edit @spare, Folder { files: copy_of("bag"), left_by: @left_by })
      restore("bag", other.files)
      @left_by = other.left_by
    }
    :add_lares => {
      @add_lares()
      _ = @write(:lares, :book)
    }
  }
}

type Steps = List<Step> where it.size <= 20

test "each visit packs what the rule says" (steps: Steps) {
  set_time_limit(120s)
  scenarios.run(main.main, autostart: false, () => {
    var district = District.new()

    // No two books fit together, so the folder shows who leads.
    for school in [School.chaska, School.pisac] { _ = district.write(school, :book) }
    district.visit_office()
    for step in steps { district.take_step(step) }
    district.visit_office()
  })
}

type Backlog = List<(School, Work)> where it.size <= 9
type Visits = Int where 1 <= it <= 4

// The harm, whatever the rule is.
test "a school that's reached waits three trips at most for its oldest parcel" (
  backlog: Backlog,
  visits_before_trips: [Visits; 6],
  never_reached: School?,
) {
  set_time_limit(120s)
  scenarios.run(main.main, autostart: false, () => {
    var district = District.new()
    district.add_lares()
    for (school, work) in backlog { _ = district.write(school, work) }
    for school in School.all {
      for _ in 0..2 { _ = district.write(school, :book) }
    }

    var trips_waited = Map<Text, Int>()
    for visits in visits_before_trips {
      for _ in 0..visits { _ = run_command(office_visit) }
      for school in School.all {
        if school == never_reached { continue }
        oldest = district.oldest_to_come(school)
        _ = visit(school.name)
        if oldest is some(name) and district.oldest_to_come(school) == oldest {
          trips_waited.increment(name)
          expect trips_waited[name] < School.all.size
        }
      }
    }
  })
}

fn District.oldest_to_come(self, school: School) -> Text? {
  arrived = files_in("{school.name}/office")
  @works.keys()
    .filter(name => name.contains(school.name) and not arrived.any(path => path.ends_with(name)))
    .first()
}
