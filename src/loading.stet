// What travels first when space is short.

// A parcel's place among those of its kind, urgent or ordinary: its position among its partner's
// that can travel, and then that partner's turn. So partners take turns, each with its oldest
// first. lines.stet says who leads, and proves that every partner does.
pub fn turn_of(position: Size, partner: Size, partners: Size, lead: Size) -> (Int, Int) {
  require partner < partners

  (position, (partner - lead).floor_mod(partners))
}

// This is what leading is worth: whatever else is waiting, nothing is ahead of the lead's oldest.
pub proof fn lead_goes_first(position: Size, partner: Size, partners: Size, lead: Size) {
  require partner < partners and lead < partners and (position > 0 or partner != lead)
  claim turn_of(0, lead, partners, lead) < turn_of(position, partner, partners, lead)
}

// Says which parcels travel, given their sizes in the order that they rank. One that doesn't fit
// doesn't hold up the smaller ones behind it.
pub fn choose(sizes: [Size], room: Size) -> List<Bool> {
  claim result.size == sizes.size
  claim load(sizes, result) <= room

  // A parcel is left behind only if it wouldn't fit beside those that are ahead of it.
  claim every at in 0..sizes.size { result[at] or load(sizes, result[..at]) + sizes[at] > room }

  var chosen = List<Bool>(), left = room
  for at, size in sizes {
    invariant chosen.size == at and left == room - load(sizes, chosen)

    fits = size <= left
    if fits { left -= size }
    chosen.push(fits)
  }

  chosen
}

// The total size of the parcels that are chosen.
pub spec fn load(sizes: [Size], chosen: [Bool]) -> Int {
  is_chosen = chosen.last() else return 0
  at = chosen.size - 1
  load(sizes, chosen[..at]) + if is_chosen and at < sizes.size { sizes[at] } else { 0 }
}

// Given the partner and the size of each ranked parcel, returns the positions of the parcels that
// are passed over and whose turns may cost their partners something. That's where another partner's
// parcel travels from further back, while one of their own stays behind that would have fitted.
pub fn costly_turns(ranking: [(Str, Size)], room: Size) -> List<Size> {
  travels = choose(ranking.map(parcel => parcel.1), room)
  var left = room
  for at, (_, size) in ranking {
    if travels[at] { left -= size }
  }

  // Going backward, these describe the parcels that are behind the one at `at`.
  var served = Set<Str>(), smallest_staying = Map<Str, Size>(), costly = List<Size>()
  for at, (partner, size) in reverse ranking {
    if travels[at] {
      left += size
      served.add(partner)
    } else {
      edit smallest = smallest_staying.get_or_insert(partner, size)
      if smallest <= left and served.any(other => other != partner) { costly.push(at) }
      smallest = min(smallest, size)
    }
  }

  costly
}

// How much of the disk's `room` to leave free, so that the next stops can write their receipts.
pub fn headroom(room: Size) -> Size { min(room / 16, 1 << 20) }

expect choose([5, 9, 3, 2, 1], 10) == [true, false, true, true, false]
expect choose([11], 10) == [false]
expect choose([], 0) == []

expect costly_turns([("a", 3), ("b", 4), ("a", 2), ("b", 2)], 5) == [1]
expect costly_turns([("a", 3), ("b", 4), ("a", 2), ("b", 3)], 5).is_empty()
expect costly_turns([("a", 3), ("a", 4), ("a", 2), ("a", 2)], 5).is_empty()

test "every partner leads in turn" {
  for lead in 0..7 {
    expect [0, 1, 2].min_by(partner => turn_of(0, partner, 3, lead)) == lead % 3
  }
}
