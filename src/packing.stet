// Puts receipts and queued parcels in the bag. A parcel is packed at every visit until it's
// confirmed, since there's no telling which trips will arrive.
import io
import ./bag { Bag, Pocket }
import ./contents
import ./ledger { Parcel }
import ./link { Link }
import ./loading
import ./names { StationName }
import ./station { Profile }
import ./versions { Id }

// What became of a queued parcel at this visit.
pub type Outcome = packed | no_room | too_large | failed

// A queued parcel. `size` includes the label.
type Candidate { pocket: Pocket, parcel: Parcel, size: Size }

fn Candidate.id(self) -> Id { @parcel.version.id }
fn Candidate.path(self) -> Text { @pocket.parcel_file(@parcel) }
fn Candidate.is_urgent(self) -> Bool { names.is_urgent(@parcel.path) }

// `space` limits the total size of this station's parcels. Receipts always travel. A parcel that's
// missing from the result wasn't tried: its partner is off the route, or else `problems` says why.
pub fn pack(
  carried: Bag,
  here: Profile,
  stamp: Id,
  links: [Link],
  space: Size?,
  edit problems: List<Text>,
) -> Map<Id, Outcome> {
  // A partner is told just what this station has saved from it.
  claim before bag.sealed_receipt(pocket, receipt, _) {
    pocket.from == here.name and any link in links {
      link.partner == pocket.to and receipt.saved == link.ledger.saved
    }
  }

  // It goes by this bag's own lead.
  claim before rank(_, _, first) { first == here.partners[here.leads.current()] }

  // Only the partners on its route have their parcels ranked.
  claim before rank(entered, _, _) {
    every candidate in entered { here.stops().has(candidate.pocket.to) }
  }

  // However urgent it is, nothing is written for a partner that's off the route, or beyond `space`.
  claim before Packer.pack_all(_, written) {
    every candidate in written { here.stops().has(candidate.pocket.to) }
  }

  claim before Packer.pack_all(_, written) {
    if space is some(limit) { written.sum(each => each.size) <= limit }
  }

  mail = gather_mail(carried, here.name, stamp, links, edit problems)
  allowance = measure_room(carried, here, links, mail, space) catch e {
    problems.push("Couldn't finish packing: {e.unquoted()}.")
    return Map()
  }

  var packer = Packer { carried, here, links, allowance }
  waiting = packer.rule_out(take mail.parcels, edit problems)
  var selection = packer.select(waiting, edit problems)
  put_receipts(carried, mail.receipts, edit problems)
  selection = packer.write_until_settled(selection, edit problems)
  if allowance.leaves_half { packer.trim_to_blocks(selection.chosen, edit problems) }
  packer.outcomes
}

// All that a station would like to send. Each partner's parcels are oldest first.
type Mail { receipts: List<(Pocket, List<u8>)> = [], parcels: List<Candidate> = [] }

// Clears out each partner's pocket, and returns the mail for those that can be used.
fn gather_mail(
  carried: Bag,
  sender: StationName,
  stamp: Id,
  links: [Link],
  edit problems: List<Text>,
) -> Mail {
  var mail = Mail {}
  for link in links {
    pocket = Pocket { from: sender, to: link.partner }
    clear_out(carried, pocket, link, edit problems) catch e {
      problems.push("Couldn't pack for {link.partner}: {e.unquoted()}.")
      continue
    }

    mail.receipts.push((pocket, bag.sealed_receipt(pocket, link.ledger.receipt(), stamp)))
    for parcel in link.ledger.queue {
      mail.parcels.push(Candidate { pocket, parcel, size: bag.packed_size(pocket, parcel) })
    }
  }

  mail
}

// Removes this station's parcels that are damaged or have been confirmed. One that the ledger has
// never heard of stays, since a station that was restored from a backup may have no other copy.
fn clear_out(carried: Bag, pocket: Pocket, link: Link, edit problems: List<Text>) {
  carried.make_pocket(pocket)
  for path in carried.parcel_files(pocket) {
    opened = carried.open_parcel(pocket, path) catch _ { continue }  // Packing it again mends it.
    is_useless = if opened is some(found) {
      link.ledger.confirmed.has(found.parcel.version.id)
    } else {
      true
    }

    if is_useless { carried.discard(path, edit problems) }
  }
}

fn put_receipts(carried: Bag, receipts: [(Pocket, List<u8>)], edit problems: List<Text>) {
  for (pocket, sealed) in receipts {
    carried.put_receipt(pocket, sealed) catch e {
      problems.push("Couldn't pack the receipt for {pocket.to}: {e.unquoted()}.")
    }
  }
}

// A parcel can travel if it fits in `room`, even while half of that is left for the partners' work.
// `headroom` stays free on the disk besides.
type Allowance { room: Size, headroom: Size, leaves_half: Bool, leader: StationName }

// How much of the room the parcels in `ranking` may take. The lead's oldest is first, if it has
// any.
fn Allowance.share(self, ranking: [Candidate]) -> Size {
  if not @leaves_half { return @room }
  if ranking.first() is some(first) and first.pocket.to == @leader {
    max(first.size, @room / 2)
  } else {
    @room / 2
  }
}

fn measure_room(carried: Bag, here: Profile, links: [Link], mail: Mail, space: Size?) -> Allowance {
  // What this station packed at earlier visits has no more right to the room than the rest.
  on_disk = carried.free_space()
    + mail.parcels.sum(candidate => carried.room_taken_by(candidate.path()))
    + mail.receipts.sum(receipt => carried.room_taken_by(receipt.0.receipt_file()))
  headroom = loading.headroom(on_disk)
  left = max(on_disk - headroom - mail.receipts.sum(receipt => receipt.1.size), 0)
  Allowance {
    room: if space is some(limit) { min(limit, left) } else { left },
    headroom,
    leaves_half: should_leave_half(Set.of(here.stops()), links, space),
    leader: here.leader(),
  }
}

// A partner that's alone on the route makes room for its own work by taking its parcels. But those
// for another partner stay in the bag, for good if it's never reached.
fn should_leave_half(stops: Set<StationName>, links: [Link], space: Size?) -> Bool {
  space is none
    and stops.size >= 2
    and links.any(link => stops.has(link.partner) and not link.ledger.expected.is_empty())
}

// Chooses and writes one visit's parcels, and keeps track of what becomes of each.
type Packer {
  carried: read Bag,
  here: read Profile,
  links: [Link],
  allowance: Allowance,
  outcomes: Map<Id, Outcome> = Map(),
}
  // Every step goes by the room as it was measured.
  claim every method { @allowance == (old self).allowance }

fn Packer.link_for(self, candidate: Candidate) -> read Link {
  @links.first_where(link => link.partner == candidate.pocket.to) else panic("a link queued it")
}

// Takes out the parcels that are off the route or larger than the room, and returns the others.
fn Packer.rule_out(
  edit self,
  take parcels: List<Candidate>,
  edit problems: List<Text>,
) -> List<Candidate> {
  stops = Set.of(@here.stops())
  room = @allowance.room
  for candidate in parcels {
    if not stops.has(candidate.pocket.to) {
      @carried.discard(candidate.path(), edit problems)
    } else if candidate.size > room {
      @leave_behind(candidate, edit problems)
    }
  }

  parcels.retain(candidate => stops.has(candidate.pocket.to) and candidate.size <= room)
  parcels
}

// One choice of what travels.
type Selection {
  waiting: List<Candidate>,  // All that may travel, with each partner's oldest first.
  ranking: List<Candidate>,  // The same, in the order that they get the room.
  chosen: List<Candidate>,   // Those that get it.
}

// Whether a selection keeps to the route and to the room.
spec fn Packer.allows(self, selection: Selection) -> Bool {
  (every candidate in selection.waiting { @here.stops().has(candidate.pocket.to) })
    and (every candidate in selection.chosen { selection.waiting.has(candidate) })
    and (@allowance.leaves_half or selection.chosen.sum(each => each.size) <= @allowance.room)
}

fn Packer.select(edit self, take waiting: List<Candidate>, edit problems: List<Text>) -> Selection {
  ranking = rank(waiting, @here, @allowance.leader)
  chosen = @make_room(ranking, edit problems)
  Selection { waiting, ranking, chosen }
}

// A parcel that can't travel gives its turn, and its share of the room, to those behind it. So this
// chooses again until a selection has no such parcel, and returns that selection.
fn Packer.write_until_settled(
  edit self,
  take selection: Selection,
  edit problems: List<Text>,
) -> Selection {
  proved require @allows(selection)

  var examined = Set<Id>()
  loop {
    invariant @allows(selection)

    var dropped = @find_stuck(selection.ranking, edit examined)
    if dropped.is_empty() { dropped = @write(selection, edit problems) }
    if dropped.is_empty() { return selection }
    var waiting = take selection.waiting
    waiting.retain(candidate => not dropped.has(candidate.id()))
    selection = @select(waiting, edit problems)
  }
}

// Small files can fill a disk with their blocks, so what's really taken has to fit the half too.
fn Packer.trim_to_blocks(edit self, packed: [Candidate], edit problems: List<Text>) {
  measured = packed.map(each => Candidate { ..each, size: @carried.room_taken_by(each.path()) })
  _ = @make_room(measured, edit problems)
}

spec fn is_for(candidate: Candidate, partner: StationName) -> Bool {
  candidate.pocket.to == partner
}

// Returns the parcels in the order that they get the room. Urgent ones take their turns, and then
// ordinary ones take theirs. `waiting` has each partner's parcels oldest first.
fn rank(waiting: [Candidate], here: Profile, leader: StationName) -> List<Candidate> {
  claim is_permutation(result, waiting)

  // The oldest parcel of the partner that leads ranks first.
  claim if waiting.first_where(each => is_for(each, leader)) is some(oldest) {
    result.first() == oldest
  }

  // That's the only ordinary parcel that's ever ahead of an urgent one.
  claim every later in 0..result.size {
    every at in 0..later {
      if result[later].is_urgent() and not result[at].is_urgent() {
        at == 0 and waiting.first_where(each => is_for(each, leader)) == result[at]
      }
    }
  }

  // Without urgent work, partners just take turns.
  claim if every each in waiting { not each.is_urgent() } {
    result == take_turns(waiting, here, leader)
  }

  var ranking = take_turns(waiting.filter(each => each.is_urgent()), here, leader)
  ranking.append(take_turns(waiting.filter(each => not each.is_urgent()), here, leader))

  // If urgent work could pass this one too, it could shut a partner out for good.
  if waiting.first_where(each => each.pocket.to == leader) is some(oldest) {
    first = ranking.remove(ranking.find(oldest) else panic("each parcel is ranked"))
    ranking.insert(0, first)
  }

  ranking
}

// Partners take turns from the lead, each with its parcels in the order that they're `waiting`.
fn take_turns(waiting: [Candidate], here: Profile, leader: StationName) -> List<Candidate> {
  claim is_permutation(result, waiting)
  claim if waiting.first_where(each => is_for(each, leader)) is some(oldest) {
    result.first() == oldest
  }

  lead = here.partners.find(leader) else panic("the leader is a partner")
  var ranked = List<((Int, Int), read Candidate)>()
  var turns_taken = List<Size>.filled(here.partners.size, 0)
  for at, candidate in waiting {
    invariant ranked.size == at and turns_taken.size == here.partners.size
    invariant (turns_taken[lead] == 0) == every i in 0..at { not is_for(waiting[i], leader) }
    invariant every i in 0..at {
      if waiting.find_where(each => is_for(each, leader)) == i {
        ranked[i].0 == (0, 0)
      } else {
        ranked[i].0 > (0, 0)
      }
    }

    partner = here.partners.find(candidate.pocket.to) else panic("each link is with a partner")
    place = loading.turn_of(turns_taken[partner], partner, here.partners.size, lead)
    ranked.push((place, candidate))
    turns_taken[partner] += 1
  }

  prove ranked.map(item => item.1) == waiting
  ranked.sort_by(item => item.0)
  ranked.map(item => item.1)
}

// Returns the parcels that fit, and takes the others out of the bag.
fn Packer.make_room(edit self, ranking: [Candidate], edit problems: List<Text>) -> List<Candidate> {
  // The parcel that ranks first travels, if it fits by itself. While half is left, that's only sure
  // for the lead.
  claim if ranking.first() is some(first)
      and first.size <= @allowance.room
      and (not @allowance.leaves_half or first.pocket.to == @allowance.leader) {
    result.first() == first
  }

  // Nothing but the lead's first parcel cuts into the half that's left free.
  spec taken = result.sum(each => each.size)
  claim if @allowance.leaves_half and 2 * taken > @allowance.room {
    ranking.first() is some(first) and first.pocket.to == @allowance.leader and taken == first.size
  }

  // Only parcels from the ranking are chosen, and they fit the room.
  claim every each in result { ranking.has(each) }
  claim if not @allowance.leaves_half { taken <= @allowance.room }

  sizes = ranking.map(candidate => candidate.size)
  choices = loading.choose(sizes, @allowance.share(ranking))
  var chosen = List<Candidate>()
  for at, travels in choices {
    invariant chosen.sum(each => each.size) == loading.load(sizes, choices[..at])
    invariant at == 0 or not choices[0] or loading.load(sizes, choices[..at]) >= ranking[0].size

    if travels { chosen.push(ranking[at]) } else { @leave_behind(ranking[at], edit problems) }
  }

  chosen
}

fn Packer.leave_behind(edit self, candidate: Candidate, edit problems: List<Text>) {
  if @outcomes.get(candidate.id()) == :no_room { return }
  @outcomes[candidate.id()] = :no_room
  @carried.discard(candidate.path(), edit problems)
}

// A parcel that's passed over is never tried, so nothing would show that it can't travel anyway.
// This returns such parcels. To save reading them all, it looks only at those whose turns matter.
fn Packer.find_stuck(self, ranking: [Candidate], edit examined: Set<Id>) -> Set<Id> {
  var stuck = Set<Id>(), largest_held = 0
  sizes = ranking.map(candidate => (candidate.pocket.to[..], candidate.size))
  for at in loading.costly_turns(sizes, @allowance.share(ranking)) {
    candidate = ranking[at]
    if examined.has(candidate.id()) { continue }
    examined.add(candidate.id())
    if candidate.size > largest_held and @carried.is_too_large(candidate.pocket, candidate.size) {
      stuck.add(candidate.id())
      continue
    }

    largest_held = max(largest_held, candidate.size)
    if not has_sound_copy(@link_for(candidate), candidate.parcel) { stuck.add(candidate.id()) }
  }

  stuck
}

// Whether `write_parcel` would find the parcel's bytes.
fn has_sound_copy(link: Link, parcel: Parcel) -> Bool {
  [link.queued_file(parcel.version.id), link.work_file(parcel.path)].any(path => {
    (contents.fingerprint(link.home.open(path)) == parcel.version.contents) catch _ { false }
  })
}

// How the packing of one parcel went.
type Attempt { outcome: Outcome, problems: List<Text> }

// Returns the chosen parcels that couldn't be packed after all.
fn Packer.write(edit self, selection: Selection, edit problems: List<Text>) -> Set<Id> {
  attempts = @pack_all(selection.chosen)

  // Urgency decides what's packed first, but a report goes by the partners' plain turns.
  if attempts.any((_, attempt) => not attempt.problems.is_empty()) {
    for candidate in take_turns(selection.waiting, @here, @allowance.leader) {
      if attempts.get(candidate.id()) is some(attempt) { problems.extend(attempt.problems) }
    }
  }

  Set.of(attempts.keys().filter(id => attempts[id].outcome is not :packed))
}

// What to do if a parcel finds that the disk holds less than the sums said. No parcel may give way
// to one that's behind it.
type WhenFull =
  | clear_behind  // Take the parcels behind it out of the bag, and try again.
  | drop          // Those are out already, so it can't travel.
  | stop          // One that's packed may have jumped ahead of it, so the selection is made again.

// Tries the parcels in order. It only stops early if one couldn't be packed.
fn Packer.pack_all(edit self, chosen: [Candidate]) -> Map<Id, Attempt> {
  var attempts = Map<Id, Attempt>(), when_full = WhenFull.clear_behind
  for at, candidate in chosen {
    var problems = List<Text>()
    var outcome = @pack_or_report(candidate, edit problems)
    if outcome is :no_room {
      match when_full {
        :clear_behind => {
          for later in chosen[at + 1..] { @leave_behind(later, edit problems) }
          outcome = @pack_or_report(candidate, edit problems)
          when_full = :drop
        }
        :drop => {}
        :stop => break
      }
    }

    // A drop changes the ranking, so a parcel that's packed after one may be out of turn.
    follows_a_drop = at > 0 and attempts[chosen[at - 1].id()].outcome is not :packed
    if outcome is :packed and follows_a_drop { when_full = :stop }
    @outcomes[candidate.id()] = outcome
    attempts[candidate.id()] = Attempt { outcome, problems }
  }

  attempts
}

fn Packer.pack_or_report(self, candidate: Candidate, edit problems: List<Text>) -> Outcome {
  @pack_one(candidate) catch failure {
    reason = match failure {
      contents.Mismatch(_) => "its queued copy is damaged"
      io.Error(e) => e.unquoted()
    }

    Candidate { parcel, pocket, .. } = candidate
    problems.push("Couldn't pack #{parcel.number} {parcel.path} for {pocket.to}: {reason}.")
    :failed
  }
}

fn Packer.pack_one(self, candidate: Candidate) -> Outcome {
  Candidate { parcel, pocket, size } = candidate
  if @outcomes.get(candidate.id()) == :packed or @carried.has_intact(pocket, parcel) {
    return :packed
  }

  @carried.remove(candidate.path())

  // Files take more room than their sizes, and FAT has a limit on each.
  if @carried.free_space() - @allowance.headroom < size { return :no_room }
  write_parcel(@carried, @link_for(candidate), pocket, parcel) catch failure {
    if failure is io.Error(e) and e.reason is :full { return :no_room }
    if failure is io.Error(e) and e.reason is :too_large { return :too_large }
    fail failure
  }

  :packed
}

// If the queued copy has decayed, the user's own file will do, as long as it has the same bytes.
fn write_parcel(carried: Bag, link: Link, pocket: Pocket, parcel: Parcel) {
  carried.put(pocket, parcel, link.home.open(link.queued_file(parcel.version.id))) catch failure {
    if failure is io.Error(e) and e.reason is not :missing { fail e }
    if not link.home.exists(link.work_file(parcel.path)) { fail contents.Mismatch {} }
    carried.put(pocket, parcel, link.home.open(link.work_file(parcel.path)))
  }
}
