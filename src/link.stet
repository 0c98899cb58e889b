// A link is a station's trade with one partner, as it's kept in the station's home:
//
//     PARTNER/                                the work that they share
//     earlier_versions/PARTNER/               versions of it that newer ones have replaced
//     .courier/partners/PARTNER/ledger        the Ledger
//     .courier/partners/PARTNER/queue/ID      the bytes of each queued parcel
//     .courier/partners/PARTNER/incoming/ID   the bytes of each parcel that's being unpacked
import bytes
import io
import ./ledger { Arrival, Ledger }
import ./names { StationName }
import ./seal
import ./timeless
import ./versions { Id }

// After `open`, `ledger` is always one that's durable on the disk, so it's safe to act on.
pub type Link {
  pub readonly home: read io.Folder,
  pub readonly partner: StationName,
  pub readonly ledger: Ledger,
}

const partners_folder = ".courier/partners"

fn records_folder(partner: Str) -> Text { "{partners_folder}/{partner}" }
fn ledger_file(partner: Str) -> Text { "{records_folder(partner)}/ledger" }
fn queue_folder(partner: Str) -> Text { "{records_folder(partner)}/queue" }
fn incoming_folder(partner: Str) -> Text { "{records_folder(partner)}/incoming" }

// Sets up a new partner's records, unless they're there already.
pub fn create(home: io.Folder, partner: StationName) {
  claim before save_ledger(_, _, _) {
    last io.Folder.exists(_, ledger_file(partner)) returned false
  }

  home.make_folders(partner)
  home.make_folders(queue_folder(partner))
  if not home.exists(ledger_file(partner)) { save_ledger(home, partner, Ledger.new()) }
}

pub fn read_ledger(home: io.Folder, partner: StationName) -> Ledger {
  // A ledger that can't be read is never taken for an empty one.
  claim if succeeds {
    any seal.unwrap(_) returned some(body) { bytes.try_decode<Ledger>(body) == result }
  }

  path = ledger_file(partner)
  sealed = home.read(path)
  body = seal.unwrap(sealed) else fail seal.Damaged { file: home.name_of(path) }
  bytes.try_decode<Ledger>(body) else fail seal.Damaged { file: home.name_of(path) }
}

// The room that the largest of a home's ledgers takes. One that can't be looked at isn't in use.
pub fn largest_ledger(home: io.Folder) -> Size {
  sizes = home.list_names(partners_folder)
    .map(partner => timeless.room_taken_by(home, ledger_file(partner)) catch _ { 0 })
  sizes.max() else 0
}

fn save_ledger(home: io.Folder, partner: StationName, ledger: Ledger) {
  claim if succeeds {
    any io.Folder.save(_, path, sealed, _, durable) returned _ {
      path == ledger_file(partner) and sealed == seal.wrap(bytes.encode(ledger)) and durable
    }
  }

  home.save(ledger_file(partner), seal.wrap(bytes.encode(ledger)))
}

// The user may have removed the shared folder, and a backup may have left out an empty one.
fn folders_to_make(partner: Str) -> List<Text> {
  [copy partner, queue_folder(partner), incoming_folder(partner)]
}

pub fn Link.open(home: io.Folder, partner: StationName) -> Link {
  var link = Link { home, partner, ledger: read_ledger(home, partner) }
  for folder in folders_to_make(partner) { home.make_folders(folder) }

  // Save it again, since the last run may have been killed before its own save was durable.
  link.change(_ => {})
  link
}

// Like `open`, but it writes nothing. So a folder may be missing, and the ledger isn't safe to act
// on.
pub fn Link.open_to_read(home: io.Folder, partner: StationName) -> Link {
  link = Link { home, partner, ledger: read_ledger(home, partner) }
  for folder in folders_to_make(partner) {
    match timeless.kind_at(home, folder) {
      none | some(:folder) => {}
      some(:link) => fail home.error(folder, :link)
      some(_) => fail home.error(folder, :not_folder)
    }
  }

  link
}

// Changes the ledger and saves it. If the save fails, the disk may hold either ledger, so copies
// are only swept away after one that succeeded.
pub fn Link.change(edit self, update: fn(edit Ledger)) {
  // Nothing acts on a change that hasn't been saved.
  claim identical(@ledger, old @ledger) or any save_ledger(_, partner, saved) returned _ {
    partner == @partner and identical(saved, @ledger)
  }

  claim before Link.sweep(swept) {
    any save_ledger(_, _, saved) returned _ { identical(saved, swept.ledger) }
  }

  var next = copy @ledger
  update(edit next)
  save_ledger(@home, @partner, next)
  @ledger = next
  @sweep()
}

// These return paths below `home`.
pub fn Link.work_file(self, path: Str) -> Text { "{@partner}/{path}" }
pub fn Link.earlier_folder(self) -> Text { "earlier_versions/{@partner}" }
pub fn Link.queued_file(self, id: Id) -> Text { "{queue_folder(@partner)}/{id.hex()}" }
pub fn Link.incoming_file(self, id: Id) -> Text { "{incoming_folder(@partner)}/{id.hex()}" }
pub fn Link.earlier_file(self, path: Str) -> Text { "{@earlier_folder()}/{path}" }

pub fn Link.destination(self, arrival: Arrival) -> Text {
  match arrival.placement {
    :fresh | :replacing(_, _) | :already_here => @work_file(arrival.parcel.path)
    :beside(path) => @work_file(path)
    :outdated(path) => @earlier_file(path)
  }
}

// Removes the copies that the ledger has no use for, such as those that a killed run left.
fn Link.sweep(self) {
  // It never removes the bytes of a parcel that's still queued, or that's being unpacked.
  claim never uses files except [files.read, io.Folder.remove, io.Folder.sync]
  claim before io.Folder.remove(_, removed, _) {
    (every parcel in @ledger.queue { removed != @queued_file(parcel.version.id) })
      and every arrival in @ledger.unpacking {
        removed != @incoming_file(arrival.parcel.version.id)
      }
  }

  // Nor anything but a copy.
  claim before io.Folder.remove(_, removed, _) {
    removed.starts_with("{queue_folder(@partner)}/")
      or removed.starts_with("{incoming_folder(@partner)}/")
  }

  var needed = Set.of(@ledger.queue.map(parcel => @queued_file(parcel.version.id)))
  needed.extend(@ledger.unpacking.map(arrival => @incoming_file(arrival.parcel.version.id)))
  for folder in [queue_folder(@partner), incoming_folder(@partner)] {
    unneeded = @home.list_names(folder).filter(name => not needed.has("{folder}/{name}"))
    for name in unneeded { @home.remove("{folder}/{name}", durable: false) }
    if not unneeded.is_empty() { @home.sync(folder) }
  }
}
