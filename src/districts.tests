// Rules 8 and 9 in districts that have more schools than those in fairness.tests. There's room for
// one lesson, so the folder shows who leads.
import server/scenarios { read_file, remove_file, run_command, write_file }
import ./scene { FolderCopy, copy_of, files_in, kilobytes, leader, restore, visit, with_machine }

with scenarios

fn school(at: Int) -> Text { "school-{at}" }

// Sets up a school that's owed two lessons. The first one sets up the office too.
fn add_school(at: Int) {
  command = if at == 0 { "init office office" } else { "add office" }
  expect run_command("{command} {school(at)}").exit_code == 0
  expect run_command("init {school(at)} {school(at)} office").exit_code == 0
  for name in ["a", "b"] { write_file("office/{school(at)}/{name}", kilobytes(3)) }
}

fn with_schools(count: Size, story: fn()) {
  with_machine(() => {
    write_file("bag/README", "")
    for at in 0..count { add_school(at) }
    story()
  })
}

test "each of N schools gets its oldest lesson within N trips" {
  set_time_limit(120s)
  count = each(1, 4, 5, 17)
  with_schools(count, () => {
    for trip in 1..=count {
      for _ in 0..2 { expect leader() == school(trip % count) }
      for at in 0..count { _ = visit(school(at)) }
    }

    for at in 0..count {
      expect files_in("{school(at)}/office") == ["{school(at)}/office/a"]
    }
  })
}

test "a trip shows whichever school it reached, even if that took nothing" {
  with_schools(9, () => {
    for at in 0..9 {
      expect leader() == school((at + 1) % 9)
      _ = visit(school(at))
    }

    expect leader() == school(1)
  })
}

test "a trip shows whichever school took its lesson, even if that left no receipt" {
  with_schools(9, () => {
    for trip in 1..=9 {
      expect leader() == school(trip % 9)
      _ = visit(school(trip % 9))
      remove_file("bag/to-office/from-{school(trip % 9)}/receipt")
    }
  })
}

test "a school that joins moves nobody's turn, and has its own after the others" {
  count = each(2..=6)
  with_schools(count, () => {
    expect leader() == school(1)
    add_school(count)
    for at in 1..=count {
      expect leader() == school(at)
      _ = visit(school(0))
    }

    expect leader() == school(0)
  })
}

type Visits = Int where 1 <= it <= 3
data School { is_reached: Bool, visits_before_trip: Visits }
type Schools = List<School> where 4 <= it.size <= 8

// The harm, whatever the rule is. There are as many trips as schools.
test "no school that's reached is shut out, whichever others never are" (schools: Schools) {
  set_time_limit(120s)
  with_schools(schools.size, () => {
    for trip in schools {
      first = leader()
      for _ in 1..trip.visits_before_trip { expect leader() == first }
      for at, stop in schools {
        if stop.is_reached { _ = visit(school(at)) }
      }
    }

    for at, stop in schools {
      if stop.is_reached { expect read_file("{school(at)}/office/a") == kilobytes(3) }
    }
  })
}

// What's done with another folder, just before the office visits it.
type Handling = nothing | carried | emptied | made_an_older_copy
type Spare = red | blue
type Detours = List<(Spare, Handling)> where it.size <= 3
type Weeks = List<(Detours, Detours)> where 2 <= it.size <= 5

// These folders carry no lessons, so only the bag can bring a school its own.
fn visit_spares(detours: Detours, older_bag: FolderCopy) {
  for (spare, handling) in detours {
    write_file("{spare.name}/README", "")
    match handling {
      :nothing => {}
      :carried => _ = visit(school(0), folder: spare.name)
      :emptied => restore(spare.name, [])
      :made_an_older_copy => restore(spare.name, older_bag)
    }

    _ = visit("office", "--space 0", spare.name)
  }
}

// The harm, whatever the rule is. There are as many schools as weeks.
test "no visit to another folder costs a school its turn in this one" (weeks: Weeks) {
  set_time_limit(120s)
  with_schools(weeks.size, () => {
    for (before_trip, during_trip) in weeks {
      older_bag = copy_of("bag")
      first = leader()
      visit_spares(before_trip, older_bag)
      expect leader() == first
      for at in 0..weeks.size { _ = visit(school(at)) }
      visit_spares(during_trip, older_bag)
    }

    for at in 0..weeks.size { expect read_file("{school(at)}/office/a") == kilobytes(3) }
  })
}

// Picks one or more of the schools.
fn drawn_route(bits: u8, count: Size) -> List<Int> {
  picked = Int(bits) % ((1 << count) - 1) + 1
  List.filled_by(count, at => Int(at)).filter(at => ((picked >> at) & 1) == 1)
}

fn option_for(route: [Int]) -> Text { "--to {route.map(school).join(",")}" }

type Count = Int where 2 <= it <= 5
data Plan { mistake: u8, route: u8, trips: Count }
type Plans = List<Plan> where 2 <= it.size <= 5

// The harm, whatever the rule is.
test "no school on the route waits too long, however the route is changed or corrected" (
  count: Count,
  plans: Plans,
) {
  set_time_limit(120s)
  with_schools(count, () => {
    var waited = List.filled(count, 0)
    for plan in plans {
      route = drawn_route(plan.route, count)
      for trip in 1..plan.trips {
        _ = leader(option_for(drawn_route(plan.mistake, count)))
        _ = leader(option_for(route))
        for at in route {
          had = files_in("{school(at)}/office").size
          waited[at] += 1
          if visit(school(at)).contains("Arrived (1):\n  #{had + 1} ") {
            waited[at] = 0
            write_file("office/{school(at)}/more {had}", kilobytes(3))
          }

          expect waited[at] < count and min(waited[at], trip) < route.size
        }
      }
    }
  })
}

// A plain model of a folder, in the words of the rules for who leads.
data Known { line: List<Int>, route: List<Int>? = none, has_traveled: Bool = false }

fn Known.lead(self) -> Int {
  @line.first_where(at => @route?.has(at) != false) else panic("no route is empty")
}

type Step = look | route(u8) | route_to_all | carry | empty | add_school
type Steps = List<(Spare, Step)> where 8 <= it.size <= 20

test "the leads are those of a plain model" (steps: Steps) {
  set_time_limit(120s)
  with_schools(3, () => {
    var count = 3, last_passed_to = 0, known = Map<Text, Known>()
    for (spare, step) in steps {
      name = spare.name
      write_file("{name}/README", "")
      match step {
        :carry => {
          _ = visit(school(0), folder: name)
          had = files_in("{school(0)}/office").size
          write_file("office/{school(0)}/more {had}", kilobytes(3))
          if edit known.get(name) is some(folder) { folder.has_traveled = true }
          continue
        }
        :empty => {
          restore(name, [])
          _ = known.swap_remove(name)
          continue
        }
        :add_school => {
          add_school(count)
          for _, edit folder in known {
            folder.line.insert((folder.line.find(count - 1) else panic("it's in line")) + 1, count)
          }

          count += 1
          continue
        }
        :look | :route(_) | :route_to_all => {}
      }

      led = known.get(name)?.lead()
      round = List.filled_by(count, at => (last_passed_to + 1 + at) % count)
      edit folder = known.get_or_insert(name, Known { line: round })
      if replace(edit folder.has_traveled, false) and led is some(mover) {
        folder.line = folder.line.filter(at => at != mover) + [mover]
      }

      var option = ""
      if step is :route(bits) {
        folder.route = drawn_route(bits, count)
        option = option_for(drawn_route(bits, count))
      } else if step is :route_to_all {
        folder.route = none
        option = "--to-all"
      }

      if led != folder.lead() { last_passed_to = folder.lead() }
      expect leader(option, name) == school(folder.lead())
    }
  })
}
