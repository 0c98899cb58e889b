// Conflicts that one side settles, while the other goes on working.
import io
import server/scenarios { CommandResult, read_file, remove_file, run_command, write_file }
import ./ends { End, disagree }
import ./scene { listing, restore, visit, with_district, with_machine, write_hex }

with scenarios

test "a teacher who takes the office's copy gets its weekly edits as updates" {
  with_district(() => {
    write_file("chaska/office/plan.txt", "mine")
    for week in 1..=12 {
      write_file("office/chaska/plan.txt", "week {week}")
      at_office = visit("office")
      at_school = visit("chaska")
      expect at_office.contains("YOU BOTH CHANGED IT") == (week == 2)
      expect at_office.contains("#2 plan.txt (older than yours") == (week == 3)
      expect at_school.contains("YOU BOTH CHANGED IT") == (week == 1)
      if week == 1 {
        io.rename("chaska/office/plan (from office, parcel 1).txt", "chaska/office/plan.txt")
      }

      expect listing("chaska/office") == ["plan.txt: week {week}"]
    }

    expect listing("office/chaska")
      == ["plan (from chaska, parcel 1).txt: mine", "plan.txt: week 12"]
  })
}

// Makes a visit, and returns how many conflicts it warns of.
fn End.warnings(self) -> Int { visit(@name).count("YOU BOTH CHANGED IT") }

// Moves the conflicting copy that holds `text` over the file.
fn End.take_copy(self, text: Str, name: Str = "plan") {
  [path] = @copies().filter(path => read_file(path) == text) else panic("one has it")
  remove_file(path)
  @write(text, name)
}

// The copy's name is the file's with a note, or it's shortened, or the copy goes to the top.
type Naming = plain | long | blocked

type Step = other_edits | other_visits | settler_visits | trip_is_lost
type Steps = List<Step> where 4 <= it.size <= 12

// The harm, whoever settles, and whatever the order of the edits and the trips.
test "once a side has taken the other's copy, all the other's edits are updates" (
  settler: End,
  naming: Naming,
  steps: Steps,
) {
  set_time_limit(120s)
  with_district(() => {
    other = settler.other()
    name = if naming is :long { "math/{"p".repeat(250)}" } else { "math/plan" }
    settler.write("mine", if naming is :blocked { "math" } else { name[..] })
    other.write("edit 0", name)
    expect other.warnings() == 0 and settler.warnings() == 1
    if naming is :blocked { remove_file("{settler.folder}/math") }
    settler.take_copy("edit 0", name)

    var edits = 0, warned = 0
    for step in steps + [Step.settler_visits, :other_visits, :settler_visits, :other_visits] {
      match step {
        :other_edits => {
          edits += 1
          other.write("edit {edits}", name)
        }
        :other_visits => warned += other.warnings()
        :settler_visits => expect settler.warnings() == 0
        :trip_is_lost => restore("bag", [])
      }
    }

    expect warned <= 1
    for end in End.all { expect end.text(name) == "edit {edits}" }
  })
}

// Queues what's changed at this end, while no mail comes or goes.
fn End.queue_alone(self) {
  restore("bag", [])
  @queue()
}

// Checks that good trips leave each end's file alone, and warn both.
fn expect_conflict() {
  before = End.all.map(end => end.text())
  first = each(End.all)
  expect first.warnings() + first.other().warnings() + first.warnings() == 2
  expect End.all.map(end => end.text()) == before
}

test "if each side takes the other's copy, that's still a conflict, even if one then edits it" {
  with_district(() => {
    disagree()
    for end in End.all {
      end.take_copy("by {end.other().name}")
      end.queue_alone()
    }

    if each(true, false) { End.office.write("by chaska, and more") }
    expect_conflict()

    // Taking a copy once more settles it.
    last = End.office.text() else panic("it's there")
    remove_file("office/chaska/plan (from chaska, parcel 2)")
    End.chaska.take_copy(last)
    End.office.write("next")
    expect End.office.warnings() + End.chaska.warnings() + End.office.warnings() == 0
    expect End.chaska.text() == "next"
  })
}

// What the teacher does to a file that holds the office's version.
type Work = edits | edits_and_undoes | puts_back

// How it came to hold that.
type Origin = arrived | taken | written_too

// The opposite harm: that real work is taken for a mere copy, and gives way with no warning.
test "work on a file is a conflict, even if it ends with the bytes that the office had" {
  with_district(() => {
    origin = each(Origin.all)
    End.office.write("by office")
    if origin is :taken { End.chaska.write("by chaska") }
    if origin is :written_too { End.chaska.write("by office") }
    for station in ["office", "chaska"] { _ = visit(station) }
    if origin is :taken { End.chaska.take_copy("by office") }
    End.chaska.queue_alone()

    work = each(Work.all)
    if work is :puts_back { remove_file("chaska/office/plan") } else { End.chaska.write("hers") }
    End.chaska.queue_alone()
    if work is not :edits { End.chaska.write("by office") }
    End.office.write("next")
    expect_conflict()
  })
}

// The program from before this rule wrote these. Chaska got both files as conflicting copies, and
// took the plan's. The bag has the draft of the marks, and the office's next plan.
fn write_older_records() {
  write_file("chaska/office/marks", "mine")
  write_file("chaska/office/marks (from office, parcel 3)", "right")
  write_file("chaska/office/plan", "week 1")
  write_hex(
    "chaska/.courier/partners/office/ledger",
    "434f55524945523100000342fffffcbd89d90a7f10674cae57af79777d777ef88ff2a96003a303766bb1"
      + "c9e6e801456d61726b7383392ad85ded826082d02520841f00cb765ff7fb67ba1f278b24c65917faff82"
      + "2ea9fcfa58203fd30542fe3f61b14bd4a4b2dc0b6fb30fa6f63ebce52dd1778aaa8c4dc02cff04024470"
      + "6c616e83392ad85ded826082d02520841ffc9524d65cf3cfb71fb014076f591c252c822ea9fcfa58203f"
      + "d30542fe3f61b14bd4a4b2dc0b6fb30fa6f63ebce52dd1778aaa8c4dc02cff040344706c616e83392ad8"
      + "5ded82a202d02520841ffc9524d65cf3cfb71fb014076f591c252c1f279516c9856251921fdbae04e74e"
      + "18b8e482d02520841fd1586e8bea69d5cf1fd4eefbcc5077904e822ea9fcfa582065af16a60e0f952689"
      + "25118a0d2b21b42a166bba1f36c031837031661a82b4b60660606282d02520841f279516c9856251921f"
      + "dbae04e74e18b8e482d02520841f5621ef30af58c7921f5b7c516dc8cd570968456d61726b7383392ad8"
      + "5ded826082d02520841f00cb765ff7fb67ba1f278b24c65917faff822ea9fcfa58203fd30542fe3f61b1"
      + "4bd4a4b2dc0b6fb30fa6f63ebce52dd1778aaa8c4dc02cff0444706c616e83392ad85ded82a202d02520"
      + "841ffc9524d65cf3cfb71fb014076f591c252c1f279516c9856251921fdbae04e74e18b8e482d0252084"
      + "1fd1586e8bea69d5cf1fd4eefbcc5077904e822ea9fcfa582065af16a60e0f95268925118a0d2b21b42a"
      + "166bba1f36c031837031661a82b4b606581c706c616e202866726f6d206f66666963652c207061726365"
      + "6c20322983392ad85ded826082d02520841f279516c9856251921fdbae04e74e18b8e4822ea9fcfa5820"
      + "65af16a60e0f95268925118a0d2b21b42a166bba1f36c031837031661a82b4b606581d6d61726b732028"
      + "66726f6d206f66666963652c2070617263656c20332983392ad85ded82a102d02520841f79408e59d542"
      + "68fa1fb9133d9ea286565f82d02520841f5621ef30af58c7921f5b7c516dc8cd5709822ea9fcfa582027"
      + "042f4e6eca7d0b2a7ee4026df2ecfa51d3339e6d122aa099118ecd8563bad905606282d02520841f7940"
      + "8e59d54268fa1fb9133d9ea286565f83d85d766bb1c982d02520841f79408e59d54268fa1fb9133d9ea2"
      + "86565f01456d61726b73f66a8609851c247bc7cd287ede2139d36a34794fd9bf150119039079cbc14dc7",
  )
  write_hex(
    "bag/to-chaska/from-office/1.parcel",
    "434f5552494552310000006dffffff9282a828b1b882610ab81546636861736b61466f66666963658376"
      + "6bb1c9e6e801456d61726b7383392ad85ded826082d02520841f79408e59d54268fa1fb9133d9ea28656"
      + "5f822ea9fcfa58208810ad581e59f2bc3928b261707a71308f7e139eb04820366dc4d5c18d980225052a"
      + "4aac9d2cd6485af0592fa1785d64e3bb990f60186a16c515863342944dccf477726f6e67",
  )
  write_hex(
    "bag/to-chaska/from-office/4.parcel",
    "434f55524945523100000083ffffff7c82a828b1b882610ab81546636861736b61466f66666963658376"
      + "6bb1c9e6e80444706c616e83392ad85ded82a102d02520841f279516c9856251921fdbae04e74e18b8e4"
      + "82d02520841fe5901718d8b223241f8c5e91220ade4909822ea9fcfa582074f01213f39c3289ac6b216f"
      + "b1b61feed43707e29c4037118a0a53617b24f37c063f9768068d5c8c60f7321d2d12837c12b57d17e610"
      + "b36aa9691bc8b484c8d39a7765656b2032",
  )
  write_hex(
    "bag/to-chaska/from-office/receipt",
    "434f555249455231000000a6ffffff5982a828a55882610ab81546636861736b61466f66666963658277"
      + "7db3fc6382d02520841f00cb765ff7fb67ba1f278b24c65917faff82d02520841fd1586e8bea69d5cf1f"
      + "d4eefbcc5077904e82d02520841ffc9524d65cf3cfb71fb014076f591c252ca203d85d766bb1c982d025"
      + "20841f79408e59d54268fa1fb9133d9ea286565f01456d61726b7382d02520841fe5901718d8b223241f"
      + "8c5e91220ade49090444706c616e92723d02b1795ea8cbb6563bfa0eda7376f44bf5b9b274a27762e036"
      + "851c5ea4434f55524945523100000017ffffffe882d02520841f5482e8f59f8b34821f4e5803b16d7d33"
      + "b911cfbfaa0ac53bfe9f550be38b14d3ed0631aff70dd53cf4f3050fc66113f948",
  )
}

test "a settling and a correction that an older program recorded both count" {
  with_district(() => {
    write_older_records()
    report = visit("chaska")
    expect report.contains("#1 marks (older than yours") and report.contains("#4 plan (updated;")
    expect report.ends_with("Nothing is owed.\n")
  })
}

test "two conflicts, of which one is settled, have these reports" {
  with_machine(() => {
    write_file("stick/label.txt", "courier\n")
    write_file("district/chaska/marks.csv", "ana,0\n".repeat(100))
    write_file("district/chaska/plan.txt", "week 1\n")
    write_file("school/office/marks.csv", "ana,7\n")
    write_file("school/office/plan.txt", "mine\n")
    expect run_command("init district office chaska lares") == CommandResult {
      stdout: "office shares district/chaska with chaska.\noffice shares district/lares with lares.\n",
    }

    expect run_command("init school chaska office")
      == CommandResult { stdout: "chaska shares school/office with office.\n" }
    expect visit("district", "--space 500", folder: "stick") == """
      == office and chaska ==
      Nothing arrived.
      Owed to chaska, until it confirms (2):
        #1 marks.csv (left behind: no room for its 600 bytes)
        #2 plan.txt (in the folder)

      == office and lares ==
      Nothing arrived.
      Nothing is owed.

      """
    expect visit("school", folder: "stick") == """
      == chaska and office ==
      Arrived (1):
        #2 plan.txt (YOU BOTH CHANGED IT: yours is untouched, and theirs is office/plan (from office, parcel 2).txt)
      Owed to office, until it confirms (2):
        #1 marks.csv (in the folder)
        #2 plan.txt (in the folder)
      Still to come from office (1):
        #1 marks.csv

      """
    write_file("district/chaska/marks.csv", "ana,9\n")
    write_file("district/chaska/plan.txt", "week 2\n")
    expect visit("district", folder: "stick") == """
      == office and chaska ==
      Arrived (2):
        #1 marks.csv (YOU BOTH CHANGED IT: yours is untouched, and theirs is chaska/marks (from chaska, parcel 1).csv)
        #2 plan.txt (YOU BOTH CHANGED IT: yours is untouched, and theirs is chaska/plan (from chaska, parcel 2).txt)
      Confirmed as saved by chaska (1):
        #2 plan.txt
      Owed to chaska, until it confirms (3):
        #1 marks.csv (in the folder)
        #3 marks.csv (in the folder)
        #4 plan.txt (in the folder)

      == office and lares ==
      Nothing arrived.
      Nothing is owed.

      """
    write_file("school/office/plan.txt", "week 1\n")
    expect visit("school", folder: "stick") == """
      == chaska and office ==
      Arrived (3):
        #1 marks.csv (older than yours, so it's in earlier_versions)
        #3 marks.csv (YOU BOTH CHANGED IT: yours is untouched, and theirs is office/marks (from office, parcel 3).csv)
        #4 plan.txt (updated; the old one is in earlier_versions)
      Confirmed as saved by office (2):
        #1 marks.csv
        #2 plan.txt
      Owed to office, until it confirms (1):
        #3 plan.txt (in the folder)

      """
    write_file("district/chaska/plan.txt", "week 3\n")
    expect visit("district", folder: "stick") == """
      == office and chaska ==
      Arrived (1):
        #3 plan.txt (older than yours, so it's in earlier_versions)
      Confirmed as saved by chaska (3):
        #1 marks.csv
        #3 marks.csv
        #4 plan.txt
      Owed to chaska, until it confirms (1):
        #5 plan.txt (in the folder)

      == office and lares ==
      Nothing arrived.
      Nothing is owed.

      """
    write_file("district/lares/poem.txt", "a poem\n")
    expect visit("district", "--to chaska --to lares", folder: "stick") == """
      This folder goes to chaska, lares.

      == office and chaska ==
      Nothing arrived.
      Owed to chaska, until it confirms (1):
        #5 plan.txt (in the folder)

      == office and lares ==
      Nothing arrived.
      Owed to lares, until it confirms (1):
        #1 poem.txt (in the folder)

      """
  })
}
