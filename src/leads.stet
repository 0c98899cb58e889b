// Where each of the couriers' bags goes, and which partner has the first turn in it. A bag is
// known by the stamps on this station's own receipts in it, since every stick may be mounted at the
// same path.
import bytes { Bytes }
import ./lines { Line, Route }
import ./survey { Sighting, Survey }
import ./versions { Id }

// A bag, as this station's latest visit to it left it.
pub data KnownBag {
  line: Line,  // Any partner that's missing joins it at the next visit.
  route: Route = :everyone,
  left: Survey,
  // That visit's stamp. Until it's seen to be in the bag, those that the visit found count too.
  stamps: List<Id>,
  // A visit that's cut off may leave no receipt, since it removes each before it writes the next.
  may_be_unstamped: Bool = true,
  // It never removes a pocket, though, so only a bag that it found blank can still be so.
  may_be_blank: Bool,
}

pub KnownBag is Bytes {
  version = 2

  // The partners after the lead join the line as new ones do, which puts them in their old order.
  fn upgrade(take old: KnownBagV1) -> KnownBag {
    KnownBagV1 { lead, left, stamps, may_be_unstamped, may_be_blank } = take old
    KnownBag { line: Line.starting_with(lead), left, stamps, may_be_unstamped, may_be_blank }
  }
}

// From when the lead always passed in the order added.
data KnownBagV1 {
  lead: Size,
  left: Survey,
  stamps: List<Id>,
  may_be_unstamped: Bool = true,
  may_be_blank: Bool,
}

pub KnownBagV1 is Bytes

fn KnownBag.lead(self) -> Size { @line.lead(@route) }

fn KnownBag.is_known_in(self, found: Sighting) -> Bool {
  claim result == any stamp in found.stamps { @stamps.has(stamp) }

  @stamps.any(stamp => found.stamps.has(stamp))
}

// Whether `found` could be this bag, untouched, though no stamp says so.
fn KnownBag.could_be(self, found: Sighting) -> Bool {
  if (found.is_blank and not @may_be_blank) or not @left.matches(found.survey) { return false }
  has_other_stamps = not @stamps.is_empty() and not found.stamps.is_empty()
  not found.survey.shows_own_mail() or (@may_be_unstamped and not has_other_stamps)
}

// The route of a bag that's taken for this one. A wrong route would shut schools out, so a guess
// only keeps it where a visit that was cut off may have removed the last stamp.
fn KnownBag.route_for(self, found: Sighting) -> Route {
  has_lost_stamps = @may_be_unstamped and not @may_be_blank and found.stamps.is_empty()
  if @is_known_in(found) or has_lost_stamps { @route } else { :everyone }
}

pub type Leads {
  // The position of the partner that any bag's lead last passed to.
  pub readonly last_passed_to: Size = 0,
  // In the order of their latest visits. Forgetting one could cost a school its turn.
  pub readonly bags: List<KnownBag> = [],
}

pub Leads is Bytes { bags as "folders" }

// Older programs had one lead, and knew only their last bag, by how they `left` it.
pub fn Leads.new(lead: Size = 0, take left: Survey? = none) -> Leads {
  last = left else return Leads { last_passed_to: lead }
  Leads {
    last_passed_to: lead,
    bags: [KnownBag { line: Line.starting_with(lead), left: last, stamps: [], may_be_blank: true }],
  }
}

// The position of the partner that leads the bag in hand.
pub fn Leads.current(self) -> Size { @bags.last()?.lead() else panic("the visit has begun") }

// Where the bag in hand goes.
pub fn Leads.route(self) -> Route { @bags.last()?.route else panic("the visit has begun") }

// The partner that a new bag's line starts with, if a lead was last passed to `lead`.
fn next_lead(lead: Size, partners: Size) -> Size {
  require partners > 0
  claim result < partners

  (lead + 1) % partners
}

// lines.stet proves rule 8 for a bag that keeps its line. This is for a station whose only bag is
// emptied or replaced after every trip, and has no route. Each new line is just what the trip would
// have made of the last, so that proof covers it too.
pub proof fn new_bag_carries_on(lead: Size, partners: Size) {
  require lead < partners
  claim lines.filled([next_lead(lead, partners)], partners)
    == lines.after_trip(lines.filled([lead], partners), :everyone)

  lines.new_line_goes_round(lead, partners)
  lines.new_line_goes_round(next_lead(lead, partners), partners)
}

// Settles the route and the lead of the bag that's `found`, whose receipts are about to get this
// `stamp`. It keeps its route unless there's a `new_route`.
pub fn Leads.begin_visit(edit self, found: Sighting, stamp: Id, partners: Size, new_route: Route?) {
  require partners > 0

  spec known = (old @bags).last_where(bag => bag.is_known_in(found))
    else (old @bags).last_where(bag => bag.could_be(found))

  // Only a trip moves anyone back in the line, and that goes by the route that the trip had.
  claim @bags.last() is some(now)
    and if known is some(was) {
      now.line.order
        == if was.left.matches(found.survey) {
          lines.filled(was.line.order, partners)
        } else {
          lines.after_trip(lines.filled(was.line.order, partners), was.route)
        }
    } else {
      now.line.order == lines.filled([next_lead(old @last_passed_to, partners)], partners)
    }

  // A route lasts while the bag is known. One that's blank or has other stamps gets none.
  claim if new_route is some(given) {
    @route() == given
  } else if known is some(was) and was.is_known_in(found) {
    @route() == was.route
  } else if known is none or found.is_blank or not found.stamps.is_empty() {
    @route() is :everyone
  }

  // Any change of a bag's lead counts as passing one.
  claim @last_passed_to
    == if known?.lead() == @current() { old @last_passed_to } else { @current() }

  // Wherever the visit is cut off, any receipt in the bag will show which it is.
  claim @bags.last()?.stamps == found.stamps + [stamp]

  // No other bag loses its lead, or what it's known by.
  claim every other in old @bags {
    other.is_known_in(found) or any kept in @bags[..@bags.size - 1] {
      kept.line == other.line
        and kept.route == other.route
        and kept.stamps == other.stamps
        and identical(kept.left, other.left)
    }
  }

  previous = @recall(found)
  var line = previous?.line else Line.starting_with(next_lead(@last_passed_to, partners))
  line.fill(partners)
  is_back = previous is some(was) and not was.left.matches(found.survey)
  if is_back and previous is some(was) { line.end_trip(was.route) }
  route = new_route else previous?.route_for(found) else Route.everyone
  keeps_lead = previous?.lead() == line.lead(route)
  if not keeps_lead { @last_passed_to = line.lead(route) }

  // What was known before outlasts a read that failed just now, and may have hidden a trip. But if
  // that trip showed once the lead had changed, it would cost the new lead its turn.
  left = if keeps_lead and not is_back and previous is some(was) {
    was.left.during_visit()
  } else {
    found.survey.during_visit()
  }

  stamps = found.stamps + [stamp]
  @bags.push(KnownBag { line, route, left, stamps, may_be_blank: found.is_blank })
}

// Returns the record that a visit to `found` carries on from, and that no other visit should.
fn Leads.recall(edit self, found: Sighting) -> KnownBag? {
  if @bags.find_last_where(bag => bag.is_known_in(found)) is some(known) {
    return @bags.remove(known)
  }

  // This is a guess, so the record stays, in case its stamp turns up in another bag.
  guess = try @bags.find_last_where(bag => bag.could_be(found))
  record = @bags[guess]
  @bags[guess].may_be_unstamped = false
  record
}

// Notes how the visit that has this `stamp` leaves the bag in hand.
pub fn Leads.end_visit(edit self, last: Sighting, stamp: Id) {
  // No lead, line or route changes, and no other bag's record does.
  claim @bags.last()?.line == (old @bags).last()?.line and @route() == (old self).route()
  claim @current() == (old self).current() and @last_passed_to == old @last_passed_to
  claim identical(@bags[..@bags.size - 1], (old @bags)[..(old @bags).size - 1])

  // From now on, an older copy is another bag.
  claim if last.stamps.has(stamp) { @bags.last()?.stamps == [stamp] }

  edit bag = @bags.last() else panic("the visit has begun")
  bag.left = bag.left.completed_by(last.survey)
  bag.may_be_unstamped = last.stamps.is_empty()
  bag.may_be_blank = bag.may_be_blank and bag.may_be_unstamped
  if last.stamps.has(stamp) { bag.stamps = [stamp] }
}
