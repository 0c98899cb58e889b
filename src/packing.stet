// Puts receipts and the queued parcels in the bag. Each is packed at every visit until it's
// confirmed, since there's no telling which trips will arrive.
import io
import ./bag { Bag, Pocket }
import ./contents
import ./ledger { Parcel }
import ./link { Link }
import ./names { StationName }
import ./versions { Id }

// Returns the parcels that are now in the bag.
pub fn pack(carried: Bag, here: StationName, links: [Link], edit problems: List<Text>) -> Set<Id> {
  var packed = Set<Id>()
  for link in links {
    pocket = Pocket { from: here, to: link.partner }
    {
      carried.prepare(pocket)
      clear_out(carried, pocket, link)
      carried.put_receipt(pocket, link.ledger.receipt())
    } catch e {
      problems.push("Couldn't pack for {link.partner}: {e.unquoted()}.")
      continue
    }

    for parcel in link.ledger.queue {
      pack_parcel(carried, pocket, link, parcel) catch failure {
        reason = match failure {
          contents.Mismatch(_) => "its queued copy is damaged"
          io.Error(e) => e.unquoted()
        }

        problems.push("Couldn't pack #{parcel.number} {parcel.path} for {link.partner}: {reason}.")
        continue
      }

      packed.add(parcel.version.id)
    }
  }

  packed
}

// Removes this station's parcels that are damaged or have been confirmed. One that the ledger has
// never heard of stays, since a station that was restored from a backup may have no other copy.
fn clear_out(carried: Bag, pocket: Pocket, link: Link) {
  for path in carried.parcel_files(pocket) {
    opened = carried.open_parcel(pocket, path) catch _ { continue }  // Packing it again mends it.
    is_useless = if opened is some(found) {
      link.ledger.confirmed.has(found.parcel.version.id)
    } else {
      true
    }

    if is_useless { carried.remove(path) }
  }
}

// If the queued copy has decayed, the user's own file will do, as long as it has the same bytes.
fn pack_parcel(carried: Bag, pocket: Pocket, link: Link, parcel: Parcel) {
  carried.put(pocket, parcel, link.home.open(link.queued_file(parcel.version.id))) catch failure {
    if failure is io.Error(e) and e.reason is not :missing { fail e }
    original = link.home.open(link.work_file(parcel.path)) catch _ { fail contents.Mismatch {} }
    carried.put(pocket, parcel, original)
  }
}
