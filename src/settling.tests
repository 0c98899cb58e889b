// Conflicts that one side settles, while the other goes on working.
import io
import server/scenarios { CommandResult, read_file, remove_file, run_command, write_file }
import ./ends { End, disagree }
import ./old_records { write_records_without_history }
import ./scene { listing, restore, visit, with_district, with_machine }

with scenarios

test "a teacher who takes the office's copy gets its weekly edits as updates" {
  with_district(() => {
    write_file("chaska/office/plan.txt", "mine")
    for week in 1..=12 {
      write_file("office/chaska/plan.txt", "week {week}")
      at_office = visit("office")
      at_school = visit("chaska")
      expect at_office.contains("YOU BOTH CHANGED IT") == (week == 2)
      expect at_office.contains("#2 plan.txt (older than yours") == (week == 3)
      expect at_school.contains("YOU BOTH CHANGED IT") == (week == 1)
      if week == 1 {
        io.rename("chaska/office/plan (from office, parcel 1).txt", "chaska/office/plan.txt")
      }

      expect listing("chaska/office") == ["plan.txt: week {week}"]
    }

    expect listing("office/chaska")
      == ["plan (from chaska, parcel 1).txt: mine", "plan.txt: week 12"]
  })
}

// Makes a visit, and returns how many conflicts it warns of.
fn End.warnings(self) -> Int { visit(@name).count("YOU BOTH CHANGED IT") }

// Moves the conflicting copy that holds `text` over the file.
fn End.take_copy(self, text: Str, name: Str = "plan") {
  [path] = @copies().filter(path => read_file(path) == text) else panic("one has it")
  remove_file(path)
  @write(text, name)
}

// The copy's name is the file's with a note, or it's shortened, or the copy goes to the top.
type Naming = plain | long | blocked

type Step = other_edits | other_visits | settler_visits | trip_is_lost
type Steps = List<Step> where 4 <= it.size <= 12

// The harm, whoever settles, and whatever the order of the edits and the trips.
test "once a side has taken the other's copy, all the other's edits are updates" (
  settler: End,
  naming: Naming,
  steps: Steps,
) {
  set_time_limit(120s)
  with_district(() => {
    other = settler.other()
    name = if naming is :long { "math/{"p".repeat(250)}" } else { "math/plan" }
    settler.write("mine", if naming is :blocked { "math" } else { name[..] })
    other.write("edit 0", name)
    expect other.warnings() == 0 and settler.warnings() == 1
    if naming is :blocked { remove_file("{settler.folder}/math") }
    settler.take_copy("edit 0", name)

    var edits = 0, warned = 0
    for step in steps + [Step.settler_visits, :other_visits, :settler_visits, :other_visits] {
      match step {
        :other_edits => {
          edits += 1
          other.write("edit {edits}", name)
        }
        :other_visits => warned += other.warnings()
        :settler_visits => expect settler.warnings() == 0
        :trip_is_lost => restore("bag", [])
      }
    }

    expect warned <= 1
    for end in End.all { expect end.text(name) == "edit {edits}" }
  })
}

// Queues what's changed at this end, while no mail comes or goes.
fn End.queue_alone(self) {
  restore("bag", [])
  @queue()
}

// Checks that good trips leave each end's file alone, and warn both.
fn expect_conflict() {
  before = End.all.map(end => end.text())
  first = each(End.all)
  expect first.warnings() + first.other().warnings() + first.warnings() == 2
  expect End.all.map(end => end.text()) == before
}

test "if each side takes the other's copy, that's still a conflict, even if one then edits it" {
  with_district(() => {
    disagree()
    for end in End.all {
      end.take_copy("by {end.other().name}")
      end.queue_alone()
    }

    if each(true, false) { End.office.write("by chaska, and more") }
    expect_conflict()

    // Taking a copy once more settles it.
    last = End.office.text() else panic("it's there")
    remove_file("office/chaska/plan (from chaska, parcel 2)")
    End.chaska.take_copy(last)
    End.office.write("next")
    expect End.office.warnings() + End.chaska.warnings() + End.office.warnings() == 0
    expect End.chaska.text() == "next"
  })
}

// What the teacher does to a file that holds the office's version.
type Work = edits | edits_and_undoes | puts_back

// How it came to hold that.
type Origin = arrived | taken | written_too

// The opposite harm: that real work is taken for a mere copy, and gives way with no warning.
test "work on a file is a conflict, even if it ends with the bytes that the office had" {
  with_district(() => {
    origin = each(Origin.all)
    End.office.write("by office")
    if origin is :taken { End.chaska.write("by chaska") }
    if origin is :written_too { End.chaska.write("by office") }
    for station in ["office", "chaska"] { _ = visit(station) }
    if origin is :taken { End.chaska.take_copy("by office") }
    End.chaska.queue_alone()

    work = each(Work.all)
    if work is :puts_back { remove_file("chaska/office/plan") } else { End.chaska.write("hers") }
    End.chaska.queue_alone()
    if work is not :edits { End.chaska.write("by office") }
    End.office.write("next")
    expect_conflict()
  })
}

test "a settling and a correction that an older program recorded both count" {
  with_district(() => {
    write_records_without_history()
    report = visit("chaska")
    expect report.contains("#1 marks (older than yours") and report.contains("#4 plan (updated;")
    expect report.ends_with("Nothing is owed.\n")
  })
}

test "two conflicts, of which one is settled, have these reports" {
  with_machine(() => {
    write_file("stick/label.txt", "courier\n")
    write_file("district/chaska/marks.csv", "ana,0\n".repeat(100))
    write_file("district/chaska/plan.txt", "week 1\n")
    write_file("school/office/marks.csv", "ana,7\n")
    write_file("school/office/plan.txt", "mine\n")
    expect run_command("init district office chaska lares") == CommandResult {
      stdout: "office shares district/chaska with chaska.\noffice shares district/lares with lares.\n",
    }

    expect run_command("init school chaska office")
      == CommandResult { stdout: "chaska shares school/office with office.\n" }
    expect visit("district", "--space 500", folder: "stick") == """
      == office and chaska ==
      Nothing arrived.
      Owed to chaska, until it confirms (2):
        #1 marks.csv (left behind: no room for its 600 bytes)
        #2 plan.txt (in the folder)

      == office and lares ==
      Nothing arrived.
      Nothing is owed.

      """
    expect visit("school", folder: "stick") == """
      == chaska and office ==
      Arrived (1):
        #2 plan.txt (YOU BOTH CHANGED IT: yours is untouched, and theirs is office/plan (from office, parcel 2).txt)
      Owed to office, until it confirms (2):
        #1 marks.csv (in the folder)
        #2 plan.txt (in the folder)
      Still to come from office (1):
        #1 marks.csv

      """
    write_file("district/chaska/marks.csv", "ana,9\n")
    write_file("district/chaska/plan.txt", "week 2\n")
    expect visit("district", folder: "stick") == """
      == office and chaska ==
      Arrived (2):
        #1 marks.csv (YOU BOTH CHANGED IT: yours is untouched, and theirs is chaska/marks (from chaska, parcel 1).csv)
        #2 plan.txt (YOU BOTH CHANGED IT: yours is untouched, and theirs is chaska/plan (from chaska, parcel 2).txt)
      Confirmed as saved by chaska (1):
        #2 plan.txt
      Owed to chaska, until it confirms (3):
        #1 marks.csv (in the folder)
        #3 marks.csv (in the folder)
        #4 plan.txt (in the folder)

      == office and lares ==
      Nothing arrived.
      Nothing is owed.

      """
    write_file("school/office/plan.txt", "week 1\n")
    expect visit("school", folder: "stick") == """
      == chaska and office ==
      Arrived (3):
        #1 marks.csv (older than yours, so it's in earlier_versions)
        #3 marks.csv (YOU BOTH CHANGED IT: yours is untouched, and theirs is office/marks (from office, parcel 3).csv)
        #4 plan.txt (updated; the old one is in earlier_versions)
      Confirmed as saved by office (2):
        #1 marks.csv
        #2 plan.txt
      Owed to office, until it confirms (1):
        #3 plan.txt (in the folder)

      """
    write_file("district/chaska/plan.txt", "week 3\n")
    expect visit("district", folder: "stick") == """
      == office and chaska ==
      Arrived (1):
        #3 plan.txt (older than yours, so it's in earlier_versions)
      Confirmed as saved by chaska (3):
        #1 marks.csv
        #3 marks.csv
        #4 plan.txt
      Owed to chaska, until it confirms (1):
        #5 plan.txt (in the folder)

      == office and lares ==
      Nothing arrived.
      Nothing is owed.

      """
    write_file("district/lares/poem.txt", "a poem\n")
    expect visit("district", "--to chaska --to lares", folder: "stick") == """
      This folder goes to chaska, lares.

      == office and chaska ==
      Nothing arrived.
      Owed to chaska, until it confirms (1):
        #5 plan.txt (in the folder)

      == office and lares ==
      Nothing arrived.
      Owed to lares, until it confirms (1):
        #1 poem.txt (in the folder)

      """
  })
}
