// The names of stations.

// A station's name is also a folder's name on the courier's disk, which may ignore case.
pub type StationName = Text
  where is_station_name(it), "must be 1 to 64 lower-case letters, digits or hyphens"

fn is_station_name(name: Str) -> Bool {
  1 <= name.size <= 64 and name.bytes.all(byte => byte is 'a'..='z' | '0'..='9' | '-')
}

expect is_station_name("chaska-2")
expect not is_station_name(each("", "Chaska", "a/b", "..", "a_b"))
