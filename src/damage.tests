// Stories of parcels that are damaged, or moved to where they don't belong.
import server/scenarios { read_file_bytes, run_command, write_file }
import ./scene {
  copy_of, damage, kilobytes, listing, office_sends, parcels_in, restore, visit, with_district,
}

with scenarios

test "a damaged parcel is thrown away, and comes again" {
  with_district(() => {
    office_sends("plan.txt", "draft")
    parcel = parcels_in("bag")[0]
    sound = read_file_bytes(parcel) else panic("it was packed")
    match each(0..8) {
      0 => write_file(parcel, "")
      1 => write_file(parcel, sound[..40])
      2 => write_file(parcel, sound[..sound.size - 1])
      3 => write_file(parcel, concat([sound, "x"]))
      4 => write_file(parcel, List.filled(sound.size, u8(0)))
      5 => damage(parcel, 8)
      6 => damage(parcel, 60)
      else => damage(parcel, -1)
    }

    result = run_command("visit chaska bag")
    expect result.exit_code == 1 and result.stdout.contains("Threw away")
    expect listing("chaska/office").is_empty() and parcels_in("bag").is_empty()
    _ = visit("office")
    _ = visit("chaska")
    expect listing("chaska/office") == ["plan.txt: draft"]
  })
}

test "damage and edits are found anywhere in a file that's read in many pieces" {
  with_district(() => {
    video = kilobytes(1500)
    from_end = each(1, 700_000, video.size)
    office_sends("video", video)
    damage(parcels_in("bag")[0], -from_end)
    expect run_command("visit chaska bag").stdout.contains("Threw away #1 video")
    expect listing("chaska/office").is_empty()

    damage("office/chaska/video", -from_end)
    expect visit("office").contains("#2 video (in the folder)")
    _ = visit("chaska")
    expect copy_of("chaska/office") == copy_of("office/chaska")
  })
}

test "a parcel that another has been copied over is packed afresh, even if their bytes agree" {
  with_district(() => {
    for name in ["a", "b"] { office_sends(name, "blank form") }
    parcels = parcels_in("bag")
    write_file(parcels[1], read_file_bytes(parcels[0]) else panic("it was packed"))
    _ = visit("office")
    _ = visit("chaska")
    expect listing("chaska/office") == ["a: blank form", "b: blank form"]
  })
}

test "a parcel that's moved to another school's pocket doesn't arrive there" {
  with_district(() => {
    office_sends("marks.txt", "private")
    restore("bag/to-pisac", copy_of("bag/to-chaska"))
    expect run_command("visit pisac bag").exit_code == 1
    expect listing("pisac/office").is_empty()
  })
}

test "a parcel that's moved to another sender's pocket isn't taken for that sender's work" {
  with_district(() => {
    write_file("pisac/office/marks.txt", "Pisac's")
    _ = visit("pisac")
    parcel = read_file_bytes(parcels_in("bag")[0]) else panic("it was packed")
    write_file("bag/to-office/from-chaska/moved.parcel", parcel)
    expect run_command("visit office bag").stdout
      .contains("Threw away a damaged parcel from chaska")
    expect listing("office/chaska").is_empty()
    expect listing("office/pisac") == ["marks.txt: Pisac's"]
  })
}
