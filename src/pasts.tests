// Which version is newer rests on each file's past. These files often hold the same bytes twice,
// which those in year.tests never do.
import io
import server/scenarios { remove_file, write_file }
import ./ends { End, disagree, make_good_trips }
import ./scene { copy_of, listing, parcels_in, restore, visit, with_district }

with scenarios

// Writes the plan, and queues it on a trip that's lost.
fn End.draft(self, text: Str) {
  @write(text)
  @queue()
}

fn expect_only(text: Str) {
  for end in End.all { expect listing(end.folder) == ["plan: {text}"] }
}

test "when both sides have written the same thing, the next edit by either is an update" {
  with_district(() => {
    for end in End.all { end.draft("agreed") }
    make_good_trips()
    each(End.all).draft("next")
    make_good_trips()
    expect_only("next")
  })
}

test "a file that both sides agree on still remembers its drafts" {
  with_district(() => {
    End.chaska.draft("agreed")
    for text in ["draft", "agreed"] { End.office.draft(text) }
    _ = visit("chaska")
    expect visit("office").contains("#1 plan (the same as yours)")

    // Chaska has cleared its copy away, and only the office's draft gets through.
    remove_file("chaska/office/plan")
    remove_file(parcels_in("bag")[1])
    _ = visit("chaska")
    expect listing("chaska/office") == ["plan: draft"]

    End.office.draft("final")
    make_good_trips()
    expect_only("final")
  })
}

test "a version that took a file's place still knows the ones that it skipped" {
  with_district(() => {
    End.office.draft("first")
    make_good_trips()
    for text in ["second", "third"] { End.office.draft(text) }
    _ = visit("office")
    remove_file(parcels_in("bag")[0])
    expect visit("chaska").contains("#3 plan (updated;")
    make_good_trips()
    expect_only("third")
  })
}

test "once I've taken the other side's copy, my next edit is an update, even after a lost trip" {
  with_district(() => {
    disagree(loses_first_trips: true)
    remove_file("office/chaska/plan (from chaska, parcel 1)")
    End.office.draft("by chaska")
    remove_file("chaska/office/plan (from office, parcel 1)")
    End.office.draft("next")
    make_good_trips()
    expect_only("next")
  })
}

type Wording = red | green | blue
type Drafts = List<Wording> where it.size <= 2

// One side works on the file, or both do and end up with the same words.
type Round =
  | alone(End, Drafts, last: Wording)
  | together(at_office: Drafts, at_chaska: Drafts, last: Wording)

type Rounds = List<Round> where it.size <= 5

fn End.work(self, drafts: [Wording], last: Wording) {
  for wording in drafts { @draft(wording.name) }
  @draft(last.name)
}

// The harm, whatever the rule is.
test "people who never disagree get no conflict, and both end with the last words" (
  rounds: Rounds,
) {
  set_time_limit(120s)
  with_district(() => {
    for round in rounds {
      agreed = match round {
        :alone(end, drafts, last) => {
          end.work(drafts, last)
          last
        }
        :together(at_office, at_chaska, last) => {
          End.office.work(at_office, last)
          End.chaska.work(at_chaska, last)
          last
        }
      }

      make_good_trips()
      expect_only(agreed.name)
    }
  })
}

// Which of the waiting parcels get through on one trip.
type Trip = [Bool; 3]
type Trips = List<Trip> where it.size <= 3
type Rivals = Int where 1 <= it <= 3

// The harm, in whatever order the versions arrive.
test "after one side has settled a conflict, none of its edits is a conflict" (
  settler: End,
  rivals: Rivals,
  edits: Drafts,
  trips: Trips,
) {
  set_time_limit(120s)
  with_district(() => {
    other = settler.other()
    settler.draft("mine")
    for number in 0..rivals { other.draft("theirs {number}") }
    make_good_trips()
    for end in End.all {
      for path in end.copies() { remove_file(path) }
    }

    var last = "theirs {rivals - 1}"
    settler.draft(last)
    for wording in edits {
      last = copy wording.name
      settler.draft(last)
    }

    for gets_through in trips {
      _ = visit(settler.name)
      for at, path in parcels_in("bag") {
        if not gets_through[at] { remove_file(path) }
      }

      _ = visit(other.name)
    }

    make_good_trips()
    expect_only(last)
  })
}

// What the teacher does before a trip. A file named math is in the way of math/plan.
type Tidying = nothing | writes_own | deletes_own | blocks_folder | deletes_all

fn tidy(tidying: Tidying, text: Str) {
  if tidying is :deletes_all { io.remove_tree("chaska/office") }
  if tidying is :nothing | :deletes_all { return }
  io.remove_tree("chaska/office/math")
  if tidying is :writes_own { write_file("chaska/office/math/plan", text) }
  if tidying is :blocks_folder { write_file("chaska/office/math", text) }
}

// Which of four versions are in the folder.
type Deliveries = List<(Tidying, [Bool; 4])> where 2 <= it.size <= 5

// The harm, wherever the newer version went, and whatever has become of it.
test "just the versions that come after or with a later one go straight to earlier_versions" (
  deliveries: Deliveries,
) {
  set_time_limit(120s)
  with_district(() => {
    for number in 1..=4 {
      write_file("office/chaska/math/plan", "version {number}")
      _ = visit("office")
    }

    parcels = copy_of("bag").filter(file => file.0.ends_with(".parcel"))
    var arrived = Set<Int>()
    for week, (tidying, is_there) in deliveries + [(Tidying.nothing, [true; 4])] {
      tidy(tidying, "mine {week}")
      numbers = [1, 2, 3, 4].filter(number => is_there[number - 1] and not arrived.has(number))
      restore("bag", numbers.map(number => parcels[number - 1]))
      report = visit("chaska")
      arrived.extend(numbers)
      for number in numbers {
        is_outdated = arrived.any(other => other > number)
        expect report.contains("#{number} math/plan (older than yours") == is_outdated
        expect listing("chaska/office").any(line => line.ends_with("version {number}"))
          != is_outdated
      }
    }
  })
}
