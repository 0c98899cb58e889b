// Which partner has the first turn in each of the couriers' folders. A folder is known by the
// stamps on this station's own receipts in it, since every stick may be mounted at the same path.
import bytes { Bytes }
import ./lines { Line }
import ./loading { next_lead }
import ./survey { Sighting, Survey }
import ./versions { Id }

// A folder, as this station's latest visit to it left it.
pub data Folder {
  line: Line,  // Any partner that's missing joins it at the next visit.
  left: Survey,
  // That visit's stamp. Until it's seen to be in the folder, those that the visit found count too.
  stamps: List<Id>,
  // A visit that's cut off may leave no receipt, since it removes each before it writes the next.
  may_be_unstamped: Bool = true,
  // It never removes a pocket, though, so only a folder that it found blank can still be so.
  may_be_blank: Bool,
}

pub Folder is Bytes {
  version = 2

  // The partners after the lead join the line as new ones do, which puts them in their old order.
  fn upgrade(take old: FolderV1) -> Folder {
    FolderV1 { lead, left, stamps, may_be_unstamped, may_be_blank } = take old
    Folder { line: Line.starting_with(lead), left, stamps, may_be_unstamped, may_be_blank }
  }
}

// From when the lead always passed in the order added.
data FolderV1 {
  lead: Size,
  left: Survey,
  stamps: List<Id>,
  may_be_unstamped: Bool = true,
  may_be_blank: Bool,
}

pub FolderV1 is Bytes

fn Folder.is_known_in(self, found: Sighting) -> Bool {
  claim result == any stamp in found.stamps { @stamps.has(stamp) }

  @stamps.any(stamp => found.stamps.has(stamp))
}

// Whether `found` could be this folder, untouched, though no stamp says so.
fn Folder.could_be(self, found: Sighting) -> Bool {
  if (found.is_blank and not @may_be_blank) or not @left.matches(found.survey) { return false }
  has_other_stamps = not @stamps.is_empty() and not found.stamps.is_empty()
  not found.survey.shows_own_mail() or (@may_be_unstamped and not has_other_stamps)
}

pub type Leads {
  // The position of the partner that any folder's lead last passed to.
  pub readonly last_passed_to: Size = 0,
  // In the order of their latest visits. Forgetting one could cost a school its turn.
  pub readonly folders: List<Folder> = [],
}

pub Leads is Bytes

// Older programs had one lead, and knew only their last folder, by how they `left` it.
pub fn Leads.new(lead: Size = 0, take left: Survey? = none) -> Leads {
  last = left else return Leads { last_passed_to: lead }
  Leads {
    last_passed_to: lead,
    folders: [
      Folder { line: Line.starting_with(lead), left: last, stamps: [], may_be_blank: true },
    ],
  }
}

// The position of the partner that leads the folder in hand.
pub fn Leads.current(self) -> Size {
  @folders.last()?.line.lead() else panic("the visit has begun")
}

// Settles who leads the folder that's `found`, whose receipts are about to get this `stamp`.
pub fn Leads.begin_visit(edit self, found: Sighting, stamp: Id, partners: Size) {
  require partners > 0

  spec known = (old @folders).last_where(folder => folder.is_known_in(found))
    else (old @folders).last_where(folder => folder.could_be(found))
  claim if known is some(was) and was.left.matches(found.survey) {
    @current() == was.line.lead() and @last_passed_to == old @last_passed_to
  } else {
    @current() == next_lead(known?.line.lead() else old @last_passed_to, partners)
      and @last_passed_to == @current()
  }

  // Wherever the visit is cut off, any receipt in the folder will show which it is.
  claim @folders.last()?.stamps == found.stamps + [stamp]

  // No other folder loses its lead, or what it's known by.
  claim every other in old @folders {
    other.is_known_in(found) or any kept in @folders[..@folders.size - 1] {
      kept.line == other.line and kept.stamps == other.stamps and identical(kept.left, other.left)
    }
  }

  previous = @recall(found)
  var line = previous?.line else Line.starting_with(next_lead(@last_passed_to, partners))
  line.fill(partners)
  left = if previous is some(was) and was.left.matches(found.survey) {
    // What was known before outlasts a read that failed just now, and may have hidden a trip.
    was.left.during_visit()
  } else {
    if previous is not none { line.end_trip() }
    found.survey.during_visit()
  }

  if previous?.line.lead() != line.lead() { @last_passed_to = line.lead() }
  @folders.push(Folder { line, left, stamps: found.stamps + [stamp], may_be_blank: found.is_blank })
}

// Returns the record that a visit to `found` carries on from, and that no other visit should.
fn Leads.recall(edit self, found: Sighting) -> Folder? {
  if @folders.find_last_where(folder => folder.is_known_in(found)) is some(known) {
    return @folders.remove(known)
  }

  // This is a guess, so the record stays, in case its stamp turns up in another folder.
  guess = try @folders.find_last_where(folder => folder.could_be(found))
  @folders[guess].may_be_unstamped = false
  @folders[guess]
}

// Notes how the visit that has this `stamp` leaves the folder in hand.
pub fn Leads.end_visit(edit self, last: Sighting, stamp: Id) {
  // No lead moves, and no other folder's record changes.
  claim @current() == (old self).current() and @last_passed_to == old @last_passed_to
  claim identical(@folders[..@folders.size - 1], (old @folders)[..(old @folders).size - 1])

  // From now on, an older copy is another folder.
  claim if last.stamps.has(stamp) { @folders.last()?.stamps == [stamp] }

  edit folder = @folders.last() else panic("the visit has begun")
  folder.left = folder.left.completed_by(last.survey)
  folder.may_be_unstamped = last.stamps.is_empty()
  folder.may_be_blank = folder.may_be_blank and folder.may_be_unstamped
  if last.stamps.has(stamp) { folder.stamps = [stamp] }
}
