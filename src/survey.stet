// What a station can tell from the bag about whether it has been on a trip. Each visit leaves a new
// stamp on its receipts, so it shows even if the visitor had nothing to take or to say.
import bytes { Bytes }
import sha256
import ./bag { Bag, Pocket }
import ./names { StationName }
import ./versions { Id }

// What one sender's receipt shows.
type Trace = absent | stamped(Id) | unstamped | unknown

// A part that's unknown is no sign of a trip.
pub type Survey {
  theirs: Map<StationName, Trace>,
  ours: [u8; 32]?,  // A hash of this station's own stamps and parcels' names, if they're known.
}

pub Survey is Bytes

// One look at a bag.
pub data Sighting {
  survey: Survey,
  stamps: List<Id>,  // Those of this station's own receipts.
  is_blank: Bool,    // Whether it has no pocket for this station's mail, not even an empty one.
}

// Whatever can't be read is unknown here, and is reported by the step that needs it.
pub fn of(carried: Bag, here: StationName, partners: [StationName]) -> Sighting {
  // A stranger may be a partner by the next visit.
  var senders = Set.of(partners), theirs = Map<StationName, Trace>()
  senders.extend(carried.senders_to(here) catch _ { [] })
  for sender in senders {
    theirs[sender] = trace_in(carried, Pocket { from: sender, to: here })
  }

  pockets = partners.map(partner => Pocket { from: here, to: partner })
  traces = pockets.map(pocket => trace_in(carried, pocket))
  Sighting {
    survey: Survey { theirs, ours: hash_own_mail(carried, pockets, traces) },
    stamps: traces.filter_map(seen => if seen is :stamped(stamp) { some(stamp) } else { none }),
    is_blank: not pockets.any(pocket => carried.has_pocket(pocket) catch _ { true }),
  }
}

fn trace_in(carried: Bag, pocket: Pocket) -> Trace {
  state = carried.read_receipt(pocket) catch _ { return :unknown }
  match state {
    :absent => :absent
    :sound(_, some(stamp)) => :stamped(stamp)
    :sound(_, none) | :damaged => :unstamped
  }
}

// `traces` has one for each pocket.
fn hash_own_mail(carried: Bag, pockets: [Pocket], traces: [Trace]) -> [u8; 32]? {
  if traces.has(:unknown) { return none }
  var parts = List<Text>()
  for at, pocket in pockets {
    if traces[at] is :stamped(stamp) { parts.push(stamp.hex()) }
    parts.append(carried.parcel_files(pocket) catch _ { return none })
  }

  sha256.sha256(parts.join("\n"))
}

pub fn Survey.shows_own_mail(self) -> Bool { @ours is not none }

fn Survey.trace(self, sender: StationName) -> Trace { @theirs.get(sender) else :absent }

fn agree(one: Trace, other: Trace) -> Bool { one == other or one is :unknown or other is :unknown }

// Whether the bag that's `found` is as it was when this was taken.
pub fn Survey.matches(self, found: Survey) -> Bool {
  // A stamp that wasn't there before is always taken for a trip.
  claim every sender, now in found.theirs {
    if now is :stamped(_) and @trace(sender) != now and @trace(sender) is not :unknown {
      not result
    }
  }

  // A bag that looks just the same never is.
  claim if identical(self, found) { result }

  (@ours is none or found.ours is none or @ours == found.ours)
    and @theirs.all((sender, left) => agree(left, found.trace(sender)))
    and found.theirs.all((sender, now) => agree(@trace(sender), now))
}

// What stays true of the bag wherever this station's own visit is cut off. A visit packs its own
// mail afresh, and throws away the receipts that have no sound stamp.
pub fn Survey.during_visit(self) -> Survey {
  claim result.ours is none
  claim every sender: StationName {
    result.trace(sender) == if @trace(sender) is :unstamped { :unknown } else { @trace(sender) }
  }

  var theirs = copy @theirs
  for _, edit seen in theirs {
    if seen is :unstamped { seen = :unknown }
  }

  Survey { theirs, ours: none }
}

// Fills in what `during_visit` left unknown, from a survey at the visit's end.
pub fn Survey.completed_by(self, last: Survey) -> Survey {
  claim result.ours == last.ours
  claim every sender: StationName {
    result.trace(sender)
      == if @trace(sender) is :unknown { last.trace(sender) } else { @trace(sender) }
  }

  var theirs = copy @theirs
  for sender, edit seen in theirs {
    if seen is :unknown { seen = last.trace(sender) }
  }

  Survey { theirs, ours: last.ours }
}

// A visit changes its own mail, and may throw away a receipt that has no sound stamp. If that's all
// that happens to the bag, the next visit doesn't take it for a trip, whether or not this one ends.
pub proof fn own_visit_is_no_trip(found: Survey, left: Survey) {
  require every sender: StationName {
    left.trace(sender) == found.trace(sender) or found.trace(sender) is :unstamped
  }

  claim found.during_visit().matches(left)
  claim found.during_visit().completed_by(left).matches(left)
}

// And whatever a visit saves, a stamp that it never saw is still a trip at the next.
pub proof fn new_stamp_is_a_trip(found: Survey, left: Survey, next: Survey, sender: StationName) {
  require next.trace(sender) is :stamped(_)
  require every seen in [found, left] {
    seen.trace(sender) != next.trace(sender) and seen.trace(sender) is not :unknown
  }

  claim not found.during_visit().completed_by(left).matches(next)
}
