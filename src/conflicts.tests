// Stories of files that both sides change.
import server/scenarios { remove_file, write_file }
import ./scene { listing, office_sends, parcels_in, visit, with_district }

with scenarios

test "a version that turns up after its correction became a conflicting copy is still outdated" {
  with_district(() => {
    write_file("chaska/office/plan.txt", "mine")
    for text in ["wrong", "corrected"] { office_sends("plan.txt", text) }
    remove_file(parcels_in("bag")[0])
    expect visit("chaska").contains("#2 plan.txt (YOU BOTH CHANGED IT")
    remove_file("chaska/office/plan.txt")
    _ = visit("office")
    expect visit("chaska").contains("#1 plan.txt (older than yours")
    expect listing("chaska/office") == ["plan (from office, parcel 2).txt: corrected"]
    expect listing("chaska/earlier_versions") == ["office/plan (parcel 1).txt: wrong"]
  })
}

test "when both sides change a file, each gets both copies, until one gives way" {
  with_district(() => {
    office_sends("marks.csv", "blank")
    _ = visit("chaska")
    write_file("chaska/office/marks.csv", "teacher's")
    office_sends("marks.csv", "office's")
    expect visit("chaska").contains("#2 marks.csv (YOU BOTH CHANGED IT")
    expect visit("office").contains("theirs is chaska/marks (from chaska, parcel 1).csv)")
    _ = visit("chaska")
    expect listing("chaska/office")
      == ["marks (from office, parcel 2).csv: office's", "marks.csv: teacher's"]
    expect listing("office/chaska")
      == ["marks (from chaska, parcel 1).csv: teacher's", "marks.csv: office's"]

    // The office takes the teacher's copy. After that, an edit is simply newer.
    remove_file("office/chaska/marks (from chaska, parcel 1).csv")
    office_sends("marks.csv", "teacher's")
    expect visit("chaska").contains("#3 marks.csv (the same as yours)")
    write_file("chaska/office/marks.csv", "June")
    _ = visit("chaska")
    _ = visit("office")
    expect listing("office/chaska") == ["marks.csv: June"]
  })
}

test "a conflicting copy never takes a name that's in use" {
  with_district(() => {
    write_file("chaska/office/a.txt", "mine")
    write_file("chaska/office/a (from office, parcel 1).txt", "also mine")
    office_sends("a.txt", "theirs")
    _ = visit("chaska")
    expect listing("chaska/office") == [
      "a (from office, parcel 1).txt: also mine",
      "a (from office, parcel 1, copy 2).txt: theirs",
      "a.txt: mine",
    ]
  })
}

test "a conflicting copy doesn't take the name, and so the past, of a file that was deleted" {
  with_district(() => {
    name = "a (from office, parcel 1).txt"
    write_file("chaska/office/{name}", "first")
    write_file("chaska/office/a.txt", "mine")
    _ = visit("chaska")
    remove_file("chaska/office/{name}")
    office_sends("a.txt", "theirs")
    _ = visit("chaska")
    expect listing("chaska/office")
      == ["a (from office, parcel 1, copy 2).txt: theirs", "a.txt: mine"]

    write_file("chaska/office/{name}", "second")
    _ = visit("chaska")
    expect visit("office").contains("#3 {name} (updated;")
  })
}

test "a file on one side may be a folder on the other" {
  with_district(() => {
    write_file("chaska/office/math", "a file")
    office_sends("math/plan.txt", "in a folder")
    _ = visit("chaska")
    _ = visit("office")
    expect listing("chaska/office")
      == ["math: a file", "plan (from office, parcel 1).txt: in a folder"]
    expect listing("office/chaska")
      == ["math (from chaska, parcel 1): a file", "math/plan.txt: in a folder"]
  })
}
