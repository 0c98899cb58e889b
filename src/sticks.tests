// How an office that has three schools tells its sticks apart.
import io
import server/scenarios { remove_file, run_command, write_file }
import ./scene {
  damage, deny, kilobytes, leader, parcels_in, restore, visit, with_district, write_hex,
}

with scenarios

const schools: List<Text> = ["chaska", "pisac", "lares"]

fn with_sticks(story: fn()) {
  with_district(() => {
    expect run_command("add office lares").exit_code == 0
    for school in schools { write_file("office/{school}/lesson", kilobytes(3)) }
    for stick in ["red", "blue", "green"] { write_file("{stick}/label", "") }
    story()
  })
}

// No read fails here, since a visit that can't read a stick's receipts can't tell which it is.
fn interrupted_visit(stick: Str) {
  _ = simulate(except: [:error], () => run_command("visit office {stick} --space 5K"))
}

test "a stick is known by any one of its receipts, whatever its path" {
  with_sticks(() => {
    expect leader(folder: "red") == "pisac" and leader(folder: "blue") == "lares"
    spared = schools[each(0..3)]
    lost = schools.filter(school => school != spared)
    remove_file("red/to-{lost[0]}/from-office/receipt")
    damage("red/to-{lost[1]}/from-office/receipt", -1)
    io.rename("red", "pink")
    expect leader(folder: "pink") == "lares"
  })
}

test "a stick is still known after more than a hundred others" {
  set_time_limit(120s)
  run_as_written()
  with_sticks(() => {
    expect leader(folder: "red") == "pisac"
    for _ in 0..102 {
      restore("blue", [])
      _ = leader(folder: "blue")
    }

    expect leader(folder: "red") == "pisac" and leader(folder: "green") == "lares"
  })
}

test "a new stick's first visit costs no turn if it's cut off, even with another in between" {
  set_time_limit(120s)
  with_sticks(() => {
    expect leader(folder: "red") == "pisac"
    interrupted_visit("blue")
    expect leader(folder: "red") == "pisac"
      and leader(folder: "blue") == "lares"
      and leader(folder: "green") == "chaska"
  })
}

test "a known stick's visit that's cut off doesn't give its lead to a new stick" {
  set_time_limit(120s)
  with_sticks(() => {
    expect leader(folder: "red") == "pisac"
    _ = simulate(() => run_command("visit office red --space 5K"))
    expect leader(folder: "blue") == "lares" and leader(folder: "red") == "pisac"
  })
}

test "a visit costs no turn if it's cut off while it replaces a stick's only receipt" {
  set_time_limit(120s)
  with_sticks(() => {
    expect leader(folder: "red") == "pisac"
    for school in schools[1..] { remove_file("red/to-{school}/from-office/receipt") }
    interrupted_visit("red")
    expect leader(folder: "red") == "lares"
  })
}

test "a visit that can't read a stick's receipts costs no turn" {
  with_sticks(() => {
    _ = visit("chaska", folder: "red")
    expect leader(folder: "red") == "pisac" and leader(folder: "blue") == "lares"
    receipts = schools.map(school => "red/to-{school}/from-office/receipt")
    deny(receipts)
    expect run_command("visit office red --space 5K").exit_code == 1
    expect parcels_in("red/to-pisac").size == 1
    deny([])
    expect leader(folder: "red") == "pisac" and leader(folder: "green") == "chaska"
  })
}

// The program that had one lead for all folders wrote these, at a visit that Pisac led.
fn write_older_records() {
  write_hex(
    "office/.courier/station",
    "434f55524945523100000069ffffff9684ee00df30e4ab3afe01466f66666963656346636861736b6145"
      + "7069736163456c6172657382d9a040c36646636861736b61c02ee7457069736163c02ee7456c61726573"
      + "c02ee75820cfe4bfea5933c10892a0795d09e616cce5e3bf2c0758f29164341975ceb08b03c14c68f5e2"
      + "b77bdfc2032bc09829736261e47999f764da9486031da90f946162",
  )
  write_hex(
    "red/to-chaska/from-office/receipt",
    "434f5552494552310000001fffffffe082a828a55882610ab81546636861736b61466f66666963658277"
      + "7db3fc6060e46ff30340dcfa083be7023c13872d69b3dd45381b9ca25fcb3fc4c639d5c7e7434f555249"
      + "45523100000017ffffffe882d02520841fe084fa495d5ee3fc1fe88a8b44e43c45a9d8415408f865d4e0"
      + "52dcfdd7724656cf663f580bf282968db2089c9d3fddfab0",
  )
  write_hex(
    "red/to-pisac/from-office/receipt",
    "434f5552494552310000001effffffe182a828a55882610ab815457069736163466f666669636582777d"
      + "b3fc606042327a11819cc08019111c6d4392429b25e15c52a575fa11d15fa77bed5f2091434f55524945"
      + "523100000017ffffffe882d02520841f20a16148791eea611f6fbe2ec3a1cec262520d022bfda0c8bdfb"
      + "888c1a2a253c44260ee262d433aa3203e4b8b41fbbf407",
  )
  write_hex(
    "red/to-lares/from-office/receipt",
    "434f5552494552310000001effffffe182a828a55882610ab815456c61726573466f666669636582777d"
      + "b3fc6060fb9bfd7b3282af293b600547fd127397e4d9231a2c02303ebea8ee3045db0639434f55524945"
      + "523100000017ffffffe882d02520841f256a515db5246d1a1f289363ea8d154ce440830c7f7b58690c46"
      + "224ba212bd94d0cec0259b9d07adad79c1dff4cf7bf136",
  )
}

test "an upgrade costs no turn in the last stick that the older program visited" {
  with_sticks(() => {
    write_older_records()
    match each(0..3) {
      0 => expect leader(folder: "red") == "pisac" and leader(folder: "blue") == "lares"
      1 => expect leader(folder: "blue") == "lares" and leader(folder: "red") == "pisac"
      else => {
        _ = visit("chaska", folder: "red")
        expect leader(folder: "red") == "lares"
      }
    }
  })
}

// The program from before routes wrote these. Pisac led the red stick, and then Lares the blue.
fn write_records_without_lines() {
  write_hex(
    "office/.courier/station",
    "434f555249455231000000f5ffffff0a840000df30e4ab42f402466f66666963656346636861736b6145"
      + "7069736163456c6172657382eb33a2f702a205722636837c8c67ee3afea102d02520841f00da12e83b01"
      + "2c711f89e33df478695fa600000182d9a040c36646636861736b61c02ee7457069736163c02ee7456c61"
      + "726573c02ee75820c13d29470c1b61af025fafd53ae4018dc4f3ab7261b43827a1886b2455e9e79ba102"
      + "d02520841fdc17a8d35970ff241f834c2389cb5cdda700000282d9a040c36646636861736b61c02ee745"
      + "7069736163c02ee7456c61726573c02ee75820222fbb7015e6410d38cd08b8ab9cea9e2797d5fb0e20b2"
      + "2e618001bbef4033ad87215b4ef2b7a39466a1308e1cd9d6f8caaefba4e0b78a5f8137f3d3b24e4a05",
  )
  write_hex(
    "red/to-pisac/from-office/receipt",
    "434f5552494552310000001effffffe182a828a55882610ab815457069736163466f666669636582777d"
      + "b3fc606042327a11819cc08019111c6d4392429b25e15c52a575fa11d15fa77bed5f2091434f55524945"
      + "523100000017ffffffe882d02520841f00da12e83b012c711f89e33df478695fa6825125901075ebae7f"
      + "d9d1abb155b47dcaa13cf79d7413ce921b54e68efebdb9",
  )
}

test "a stick that was known before there were lines goes on in the order added" {
  with_sticks(() => {
    // Two of its receipts are gone, which is a sign of a trip.
    write_records_without_lines()
    expect leader(folder: "green") == "chaska"
    for school in ["lares", "chaska", "pisac", "lares"] {
      expect leader(folder: "red") == school
      _ = visit("chaska", folder: "red")
    }
  })
}
