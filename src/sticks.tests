// How an office that has three schools tells its sticks apart.
import io
import server/scenarios { remove_file, run_command, write_file }
import ./old_records { write_records_with_one_lead, write_records_without_lines }
import ./scene { damage, deny, kilobytes, leader, parcels_in, restore, visit, with_district }

with scenarios

const schools: List<Text> = ["chaska", "pisac", "lares"]

fn with_sticks(story: fn()) {
  with_district(() => {
    expect run_command("add office lares").exit_code == 0
    for school in schools { write_file("office/{school}/lesson", kilobytes(3)) }
    for stick in ["red", "blue", "green"] { write_file("{stick}/label", "") }
    story()
  })
}

// No read fails here, since a visit that can't read a stick's receipts can't tell which it is.
fn interrupted_visit(stick: Str) {
  _ = simulate(except: [:error], () => run_command("visit office {stick} --space 5K"))
}

test "a stick is known by any one of its receipts, whatever its path" {
  with_sticks(() => {
    expect leader(folder: "red") == "pisac" and leader(folder: "blue") == "lares"
    spared = schools[each(0..3)]
    lost = schools.filter(school => school != spared)
    remove_file("red/to-{lost[0]}/from-office/receipt")
    damage("red/to-{lost[1]}/from-office/receipt", -1)
    io.rename("red", "pink")
    expect leader(folder: "pink") == "lares"
  })
}

test "a stick is still known after more than a hundred others" {
  set_time_limit(120s)
  run_as_written()
  with_sticks(() => {
    expect leader(folder: "red") == "pisac"
    for _ in 0..102 {
      restore("blue", [])
      _ = leader(folder: "blue")
    }

    expect leader(folder: "red") == "pisac" and leader(folder: "green") == "lares"
  })
}

test "a new stick's first visit costs no turn if it's cut off, even with another in between" {
  set_time_limit(120s)
  with_sticks(() => {
    expect leader(folder: "red") == "pisac"
    interrupted_visit("blue")
    expect leader(folder: "red") == "pisac"
      and leader(folder: "blue") == "lares"
      and leader(folder: "green") == "chaska"
  })
}

test "a known stick's visit that's cut off doesn't give its lead to a new stick" {
  set_time_limit(120s)
  with_sticks(() => {
    expect leader(folder: "red") == "pisac"
    _ = simulate(() => run_command("visit office red --space 5K"))
    expect leader(folder: "blue") == "lares" and leader(folder: "red") == "pisac"
  })
}

test "a visit costs no turn if it's cut off while it replaces a stick's only receipt" {
  set_time_limit(120s)
  with_sticks(() => {
    expect leader(folder: "red") == "pisac"
    for school in schools[1..] { remove_file("red/to-{school}/from-office/receipt") }
    interrupted_visit("red")
    expect leader(folder: "red") == "lares"
  })
}

test "a visit that can't read a stick's receipts costs no turn" {
  with_sticks(() => {
    _ = visit("chaska", folder: "red")
    expect leader(folder: "red") == "pisac" and leader(folder: "blue") == "lares"
    receipts = schools.map(school => "red/to-{school}/from-office/receipt")
    deny(receipts)
    expect run_command("visit office red --space 5K").exit_code == 1
    expect parcels_in("red/to-pisac").size == 1
    deny([])
    expect leader(folder: "red") == "pisac" and leader(folder: "green") == "chaska"
  })
}

test "an upgrade costs no turn in the last stick that the older program visited" {
  with_sticks(() => {
    write_records_with_one_lead()
    match each(0..3) {
      0 => expect leader(folder: "red") == "pisac" and leader(folder: "blue") == "lares"
      1 => expect leader(folder: "blue") == "lares" and leader(folder: "red") == "pisac"
      else => {
        _ = visit("chaska", folder: "red")
        expect leader(folder: "red") == "lares"
      }
    }
  })
}

test "a stick that was known before there were lines goes on in the order added" {
  with_sticks(() => {
    // Two of its receipts are gone, which is a sign of a trip.
    write_records_without_lines()
    expect leader(folder: "green") == "chaska"
    for school in ["lares", "chaska", "pisac", "lares"] {
      expect leader(folder: "red") == school
      _ = visit("chaska", folder: "red")
    }
  })
}
