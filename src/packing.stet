// Puts receipts and queued parcels in the bag. A parcel is packed at every visit until it's
// confirmed, since there's no telling which trips will arrive.
import io
import ./bag { Bag, Pocket }
import ./contents
import ./ledger { Parcel }
import ./link { Link }
import ./loading
import ./names { StationName }
import ./station { Profile }
import ./versions { Id }

// What became of a queued parcel at this visit.
pub type Outcome = packed | no_room | too_large | failed

// A queued parcel. `size` includes the label.
type Candidate { pocket: Pocket, parcel: Parcel, size: Size }

fn Candidate.id(self) -> Id { @parcel.version.id }
fn Candidate.partner(self) -> Str { @pocket.to }
fn Candidate.path(self) -> Text { @pocket.parcel_file(@parcel) }
fn Candidate.is_urgent(self) -> Bool { names.is_urgent(@parcel.path) }

// A parcel can travel if it fits in `room`, even while half of that is left for the partners' work.
type Allowance { room: Size, leaves_half: Bool, leader: StationName }

// How much of the room the parcels in `line` may take. The lead's oldest is first, if it has any.
fn Allowance.share(self, line: [Candidate]) -> Size {
  if not @leaves_half { return @room }
  if line.first() is some(first) and first.pocket.to == @leader {
    max(first.size, @room / 2)
  } else {
    @room / 2
  }
}

// A partner that's alone on the route makes room for its own work by taking its parcels. But those
// for another partner stay in the bag, for good if it's never reached.
fn should_leave_half(stops: Set<StationName>, links: [Link], space: Size?) -> Bool {
  space is none
    and stops.size >= 2
    and links.any(link => stops.has(link.partner) and not link.ledger.expected.is_empty())
}

// `space` limits the total size of this station's parcels. Receipts always travel. A parcel that's
// missing from the result wasn't tried: its partner is off the route, or else `problems` says why.
pub fn pack(
  carried: Bag,
  here: Profile,
  stamp: Id,
  links: [Link],
  space: Size?,
  edit problems: List<Text>,
) -> Map<Id, Outcome> {
  // A partner is told just what this station has saved from it.
  claim before bag.sealed_receipt(pocket, receipt, _) {
    pocket.from == here.name and any link in links {
      link.partner == pocket.to and receipt.saved == link.ledger.saved
    }
  }

  // It goes by this folder's own lead.
  claim before line_up(_, _, first) { first == here.partners[here.leads.current()] }

  // Only the partners on its route have parcels in line.
  claim before line_up(lined_up, _, _) {
    every candidate in lined_up { here.stops().has(candidate.pocket.to) }
  }

  // However urgent it is, nothing is written for a partner that's off the route, or beyond `space`.
  claim before pack_all(_, _, written, _, _, _) {
    every candidate in written { here.stops().has(candidate.pocket.to) }
  }

  claim before pack_all(_, _, written, _, _, _) {
    if space is some(limit) { written.sum(each => each.size) <= limit }
  }

  var waiting = List<Candidate>(), receipts = List<(Pocket, List<u8>)>()
  for link in links {
    pocket = Pocket { from: here.name, to: link.partner }
    clear_out(carried, pocket, link, edit problems) catch e {
      problems.push("Couldn't pack for {link.partner}: {e.unquoted()}.")
      continue
    }

    receipts.push((pocket, bag.sealed_receipt(pocket, link.ledger.receipt(), stamp)))
    for parcel in link.ledger.queue {
      waiting.push(Candidate { pocket, parcel, size: bag.packed_size(pocket, parcel) })
    }
  }

  var outcomes = Map<Id, Outcome>()
  free = carried.free_space() catch e {
    problems.push("Couldn't finish packing: {e.unquoted()}.")
    return outcomes
  }

  // What this station packed at earlier visits has no more right to the room than the rest.
  on_disk = free
    + waiting.sum(candidate => carried.room_taken_by(candidate.path()))
    + receipts.sum(receipt => carried.room_taken_by(receipt.0.receipt_file()))
  headroom = loading.headroom(on_disk)
  left = max(on_disk - headroom - receipts.sum(receipt => receipt.1.size), 0)
  room = if space is some(limit) { min(limit, left) } else { left }

  stops = Set.of(here.stops())
  for candidate in waiting {
    if not stops.has(candidate.pocket.to) {
      carried.discard(candidate.path(), edit problems)
    } else if candidate.size > room {
      leave_behind(carried, candidate, edit outcomes, edit problems)
    }
  }

  waiting.retain(candidate => stops.has(candidate.pocket.to) and candidate.size <= room)
  leader = here.leader()
  leaves_half = should_leave_half(stops, links, space)
  allowance = Allowance { room, leaves_half, leader }
  var line = line_up(waiting, here, leader)
  var chosen = make_room(carried, line, allowance, edit outcomes, edit problems)
  for (pocket, sealed) in receipts {
    carried.put_receipt(pocket, sealed) catch e {
      problems.push("Couldn't pack the receipt for {pocket.to}: {e.unquoted()}.")
    }
  }

  // A parcel that can't travel gives its turn, and its share of the room, to those behind it.
  var examined = Set<Id>()
  loop {
    invariant every candidate in waiting { stops.has(candidate.pocket.to) }
    invariant every candidate in chosen { waiting.has(candidate) }

    var dropped = find_stuck(carried, links, line, allowance.share(line), edit examined)
    if dropped.is_empty() {
      var troubles = Troubles()
      dropped = pack_all(carried, links, chosen, headroom, edit outcomes, edit troubles)
      problems.append(in_report_order(troubles, waiting, here, leader))
    }

    if dropped.is_empty() { break }
    waiting.retain(candidate => not dropped.has(candidate.id()))
    line = line_up(waiting, here, leader)
    chosen = make_room(carried, line, allowance, edit outcomes, edit problems)
  }

  // Small files can fill a disk with their blocks, so what's really taken has to fit too.
  if leaves_half {
    measured = chosen.map(each => Candidate { ..each, size: carried.room_taken_by(each.path()) })
    _ = make_room(carried, measured, allowance, edit outcomes, edit problems)
  }

  outcomes
}

spec fn is_for(candidate: Candidate, partner: StationName) -> Bool {
  candidate.pocket.to == partner
}

fn link_for(candidate: Candidate, links: [Link]) -> read Link {
  links.first_where(link => link.partner == candidate.partner()) else panic("a link queued it")
}

// Urgent parcels take their turns, and then ordinary ones take theirs. `waiting` has each partner's
// parcels oldest first.
fn line_up(waiting: [Candidate], here: Profile, leader: StationName) -> List<Candidate> {
  claim is_permutation(result, waiting)

  // The oldest parcel of the partner that leads is first in line.
  claim if waiting.first_where(each => is_for(each, leader)) is some(oldest) {
    result.first() == oldest
  }

  // That's the only ordinary parcel that's ever ahead of an urgent one.
  claim every later in 0..result.size {
    every at in 0..later {
      if result[later].is_urgent() and not result[at].is_urgent() {
        at == 0 and waiting.first_where(each => is_for(each, leader)) == result[at]
      }
    }
  }

  // Without urgent work, partners just take turns.
  claim if every each in waiting { not each.is_urgent() } {
    result == take_turns(waiting, here, leader)
  }

  var line = take_turns(waiting.filter(each => each.is_urgent()), here, leader)
  line.append(take_turns(waiting.filter(each => not each.is_urgent()), here, leader))

  // If urgent work could pass this one too, it could shut a partner out for good.
  if waiting.first_where(each => each.partner() == leader) is some(oldest) {
    first = line.remove(line.find(oldest) else panic("each parcel is in line"))
    line.insert(0, first)
  }

  line
}

// Partners take turns from the lead, each with its parcels in the order that they're `waiting`.
fn take_turns(waiting: [Candidate], here: Profile, leader: StationName) -> List<Candidate> {
  claim is_permutation(result, waiting)
  claim if waiting.first_where(each => is_for(each, leader)) is some(oldest) {
    result.first() == oldest
  }

  lead = here.partners.find(leader) else panic("the leader is a partner")
  var ranked = List<((Int, Int), read Candidate)>()
  var lined_up = List<Size>.filled(here.partners.size, 0)
  for at, candidate in waiting {
    invariant ranked.size == at and lined_up.size == here.partners.size
    invariant (lined_up[lead] == 0) == every i in 0..at { not is_for(waiting[i], leader) }
    invariant every i in 0..at {
      if waiting.find_where(each => is_for(each, leader)) == i {
        ranked[i].0 == (0, 0)
      } else {
        ranked[i].0 > (0, 0)
      }
    }

    partner = here.partners.find(candidate.pocket.to) else panic("each link is with a partner")
    place = loading.place_in_line(lined_up[partner], partner, here.partners.size, lead)
    ranked.push((place, candidate))
    lined_up[partner] += 1
  }

  prove ranked.map(item => item.1) == waiting
  ranked.sort_by(item => item.0)
  ranked.map(item => item.1)
}

// Removes this station's parcels that are damaged or have been confirmed. One that the ledger has
// never heard of stays, since a station that was restored from a backup may have no other copy.
fn clear_out(carried: Bag, pocket: Pocket, link: Link, edit problems: List<Text>) {
  carried.make_pocket(pocket)
  for path in carried.parcel_files(pocket) {
    opened = carried.open_parcel(pocket, path) catch _ { continue }  // Packing it again mends it.
    is_useless = if opened is some(found) {
      link.ledger.confirmed.has(found.parcel.version.id)
    } else {
      true
    }

    if is_useless { carried.discard(path, edit problems) }
  }
}

// Returns the parcels that fit, and takes the others out of the bag.
fn make_room(
  carried: Bag,
  line: [Candidate],
  allowance: Allowance,
  edit outcomes: Map<Id, Outcome>,
  edit problems: List<Text>,
) -> List<Candidate> {
  // The first in line travels, if it fits by itself. While half is left, that's only sure for the
  // lead.
  claim if line.first() is some(first)
      and first.size <= allowance.room
      and (not allowance.leaves_half or first.pocket.to == allowance.leader) {
    result.first() == first
  }

  // Nothing but the lead's first parcel cuts into the half that's left free.
  spec taken = result.sum(each => each.size)
  claim if allowance.leaves_half and 2 * taken > allowance.room {
    line.first() is some(first) and first.pocket.to == allowance.leader and taken == first.size
  }

  // Only parcels from the line are chosen, and they fit the room.
  claim every each in result { line.has(each) }
  claim if not allowance.leaves_half { taken <= allowance.room }

  sizes = line.map(candidate => candidate.size)
  choices = loading.choose(sizes, allowance.share(line))
  var chosen = List<Candidate>()
  for at, travels in choices {
    invariant chosen.sum(each => each.size) == loading.load(sizes, choices[..at])
    invariant at == 0 or not choices[0] or loading.load(sizes, choices[..at]) >= line[0].size

    if travels {
      chosen.push(line[at])
    } else {
      leave_behind(carried, line[at], edit outcomes, edit problems)
    }
  }

  chosen
}

fn leave_behind(
  carried: Bag,
  candidate: Candidate,
  edit outcomes: Map<Id, Outcome>,
  edit problems: List<Text>,
) {
  if outcomes.get(candidate.id()) == :no_room { return }
  outcomes[candidate.id()] = :no_room
  carried.discard(candidate.path(), edit problems)
}

// A parcel that's passed over is never tried, so nothing would show that it can't travel anyway.
// This returns such parcels. To save reading them all, it looks only at those whose turns matter.
fn find_stuck(
  carried: Bag,
  links: [Link],
  line: [Candidate],
  room: Size,
  edit examined: Set<Id>,
) -> Set<Id> {
  var stuck = Set<Id>(), largest_held = 0
  for at in loading.costly_turns(
    line.map(candidate => (candidate.partner(), candidate.size)),
    room,
  ) {
    candidate = line[at]
    if examined.has(candidate.id()) { continue }
    examined.add(candidate.id())
    if candidate.size > largest_held and carried.is_too_large(candidate.pocket, candidate.size) {
      stuck.add(candidate.id())
      continue
    }

    largest_held = max(largest_held, candidate.size)
    if not has_sound_copy(link_for(candidate, links), candidate.parcel) {
      stuck.add(candidate.id())
    }
  }

  stuck
}

// Whether `write_parcel` would find the parcel's bytes.
fn has_sound_copy(link: Link, parcel: Parcel) -> Bool {
  [link.queued_file(parcel.version.id), link.work_file(parcel.path)].any(path => {
    (contents.fingerprint(link.home.open(path)) == parcel.version.contents) catch _ { false }
  })
}

// The problems that were met in packing each parcel, for those that had any.
type Troubles = Map<Id, List<Text>>

// Problems are reported by the partners' turns, as if nothing were urgent.
fn in_report_order(
  troubles: Troubles,
  waiting: [Candidate],
  here: Profile,
  leader: StationName,
) -> List<Text> {
  if troubles.is_empty() { return [] }
  take_turns(waiting, here, leader).flat_map(candidate => troubles.get(candidate.id()) else [])
}

// Returns the parcels that couldn't be packed after all. If there are any, it may stop early.
fn pack_all(
  carried: Bag,
  links: [Link],
  chosen: [Candidate],
  headroom: Size,
  edit outcomes: Map<Id, Outcome>,
  edit troubles: Troubles,
) -> Set<Id> {
  var dropped = Set<Id>(), has_cleared = false, is_out_of_turn = false
  for at, candidate in chosen {
    link = link_for(candidate, links)
    var problems = List<Text>()
    var outcome = if outcomes.get(candidate.id()) == :packed {
      Outcome.packed
    } else {
      pack_or_report(carried, link, candidate, headroom, edit problems)
    }

    // The disk may hold less than the sums said. Then no parcel gives way to one that's behind it.
    if outcome is :no_room and is_out_of_turn { break }
    if outcome is :no_room and not has_cleared {
      for later in chosen[at + 1..] { leave_behind(carried, later, edit outcomes, edit problems) }
      has_cleared = true
      outcome = pack_or_report(carried, link, candidate, headroom, edit problems)
    }

    outcomes[candidate.id()] = outcome
    if not problems.is_empty() { troubles[candidate.id()] = problems }
    if outcome is :packed {
      // A drop changes the line, so a parcel that's packed after one may have jumped ahead.
      is_out_of_turn = not dropped.is_empty()
    } else {
      dropped.add(candidate.id())
    }
  }

  dropped
}

fn pack_or_report(
  carried: Bag,
  link: Link,
  candidate: Candidate,
  headroom: Size,
  edit problems: List<Text>,
) -> Outcome {
  pack_one(carried, link, candidate, headroom) catch failure {
    reason = match failure {
      contents.Mismatch(_) => "its queued copy is damaged"
      io.Error(e) => e.unquoted()
    }

    parcel = candidate.parcel
    problems.push("Couldn't pack #{parcel.number} {parcel.path} for {link.partner}: {reason}.")
    :failed
  }
}

fn pack_one(carried: Bag, link: Link, candidate: Candidate, headroom: Size) -> Outcome {
  if carried.has_intact(candidate.pocket, candidate.parcel) { return :packed }
  carried.remove(candidate.path())

  // Files take more room than their sizes, and FAT has a limit on each.
  if carried.free_space() - headroom < candidate.size { return :no_room }
  write_parcel(carried, link, candidate.pocket, candidate.parcel) catch failure {
    if failure is io.Error(e) and e.reason is :full { return :no_room }
    if failure is io.Error(e) and e.reason is :too_large { return :too_large }
    fail failure
  }

  :packed
}

// If the queued copy has decayed, the user's own file will do, as long as it has the same bytes.
fn write_parcel(carried: Bag, link: Link, pocket: Pocket, parcel: Parcel) {
  carried.put(pocket, parcel, link.home.open(link.queued_file(parcel.version.id))) catch failure {
    if failure is io.Error(e) and e.reason is not :missing { fail e }
    if not link.home.exists(link.work_file(parcel.path)) { fail contents.Mismatch {} }
    carried.put(pocket, parcel, link.home.open(link.work_file(parcel.path)))
  }
}
