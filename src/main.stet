// courier carries lessons and homework between schools and an office in a hand-delivered folder.
//
// The code has words of its own for some things that README.md and the reports name:
//
//     bag       the courier's folder
//     pocket    a subfolder of that, for one station's mail to another
//     ledger    a station's records of its trade with one partner
//     profile   the rest of its records: its name, its partners and the bags that it knows
//     link      a ledger and that partner's folders in the home, opened together
//     line      the order in which partners wait to lead a bag
//     ranking   the order in which parcels get the room in it
import cli
import io
import settings
import ./bag
import ./contents
import ./leads
import ./ledger
import ./lines { Route }
import ./link
import ./moving
import ./names { StationName }
import ./queueing
import ./station { Profile, Station }
import ./status
import ./timeless
import ./unpacking
import ./visit

// Nothing that this program decides can depend on the date. A clock only limits a wait for a lock.
claim never uses Clock.now
claim never uses Clock except [io.Folder.lock]

// Nor can it depend on a file's times, since none of these calls returns one. A call that does,
// such as `stat` or `list`, belongs in timeless.stet.
claim never uses files except [
  timeless.kind_at,
  timeless.is_same_file,
  timeless.has_one_name,
  timeless.room_taken_by,
  timeless.walk,
  io.is_within,
  io.Folder.open_to_edit,
  io.Folder.open_or_create,
  io.Folder.lock,
  io.Folder.exists,
  io.Folder.list_names,
  io.Folder.is_open_for_writing,
  io.Folder.read,
  io.Folder.open,
  io.Folder.open_to_write,
  io.Folder.save,
  io.Folder.save_with,
  io.Folder.make_folders,
  io.Folder.rename_new,
  io.Folder.swap,
  io.Folder.remove,
  io.Folder.remove_tree,
  io.Folder.sync,
  io.File.size,
  io.File.read_exact,
  io.File.read_with,
  io.File.resize,
  Disk.free_space,
]

// There's no other way to count a parcel as saved, or to take one off the queue.
claim never uses ledger.Ledger.end_unpacking except [unpacking.finish]
claim never uses ledger.Ledger.accept except [unpacking.take_receipt]

// Receipts and parcels are only taken in by the step that claims whose they are.
claim never uses unpacking.take_receipt except [visit.catch_up]
claim never uses unpacking.take_parcels except [visit.catch_up]

// These are the only steps that rename, remove or write a file.
claim never uses io.Folder.rename_new except [moving.put_in_place]
claim never uses io.Folder.swap except [moving.put_in_place]

claim never uses io.Folder.remove except [
  moving.put_in_place,
  link.Link.sweep,
  bag.Bag.clear_pieces,
]

claim never uses io.Folder.remove_tree except [bag.Bag.remove]
claim never uses io.Folder.open_to_write except [bag.Bag.is_too_large]
claim never uses io.Folder.save except [link.save_ledger, Station.save, bag.Bag.put_receipt]
claim never uses io.Folder.save_with except [contents.save_checked]

// No copy is made in a home without leaving room for its records.
claim never uses contents.save_checked except [
  queueing.snapshot_if_changed,
  unpacking.stage,
  bag.Bag.put,
]

// Only a new partner starts with an empty ledger.
claim never uses ledger.Ledger.new except [link.create]

// A ledger that may not be durable is only ever read.
claim never uses link.Link.open_to_read except [run_status]

// A lead can pass only once in a run.
claim never uses leads.Leads.begin_visit except [Station.begin_visit]
claim before Station.begin_visit(_, _, _, _) { Station.begin_visit never called }

// Trades files with other stations through a folder that someone carries between them.
data Options { command: Command }

type Command =
  | init(home: cli.File, name: StationName, partners: Partners)  // set up a school or an office
  | add(home: cli.File, partners: Partners)                      // trade with more stations
  | visit(home: cli.File, folder: cli.File, VisitOptions)        // trade with the courier's folder
  | status(home: cli.File)                                       // see who is waiting

data VisitOptions {
  // pack at most this much, such as 500K or 2G
  space: Space?,
  // from now on, pack this folder only for these partners, such as chaska,lares
  to: List<cli.AnyText>,
  // pack this folder for every partner again
  to_all: Bool,
}

// Returns none if the bag is to keep the route that it has.
fn VisitOptions.new_route(self, here: Profile) -> Route? {
  if @to.is_empty() {
    return if @to_all { some(Route.everyone) } else { none }
  }

  route = here.route_to(@to.flat_map(listed => listed.text().split(',').map(name => copy name)))
  if @to_all { fail station.Refusal.two_routes }
  route
}

data Space { bytes: Size }

Space is Shown {
  fn text(self) -> Text { "{@bytes}" }
}

Space is FromText {
  misfit = "must be a size, such as 500K or 2G"

  fn read(text: Str) -> Space? {
    Space { bytes: try Size.of(try settings.SizeBase.binary.parse_size(text)) }
  }
}

type Partners = List<StationName> where it.size > 0

VisitOptions is cli.Cli { space as "--space SIZE", to as "--to PARTNERS" }
Options is cli.Cli { command as "COMMAND" }

fn print_partners(here: Station) {
  for partner in here.profile.partners {
    Console.print("{here.profile.name} shares {here.home.name_of(partner)} with {partner}.")
  }
}

fn run_visit(home: Path, folder: Path, options: VisitOptions) -> u8 {
  if io.is_within(folder, home) or io.is_within(home, folder) { fail station.Refusal.overlap }
  var here = station.open(home)
  new_route = options.new_route(here.profile)
  carried = bag.open(folder, station.lock_wait)
  went_well = visit.visit(edit here, carried, options.space?.bytes, new_route) catch e {
    return io.report(1, "courier: {e}")
  }

  if went_well { 0 } else { 1 }
}

fn run_status(home: Path) -> u8 {
  // It changes nothing on the disk, so no later visit can tell that it ran.
  claim never uses files except [files.read, io.Folder.open_to_edit, io.Folder.lock]

  here = station.open(home)
  went_well = status.status(here) catch e { return io.report(1, "courier: {e}") }
  if went_well { 0 } else { 1 }
}

fn run(command: Command) -> u8 {
  match command {
    :init(home, name, partners) => print_partners(station.create(home.path(), name, partners))
    :add(home, partners) => {
      var here = station.open(home.path())
      here.add_partners(partners)
      print_partners(here)
    }
    :visit(home, folder, options) => return run_visit(home.path(), folder.path(), options)
    :status(home) => return run_status(home.path())
  }

  0
}

fn main() -> u8 {
  options = cli.read<Options>("courier") catch e { return cli.report(e) }
  run(options.command) catch failure {
    if failure is io.Error(e) and e.reason is :busy {
      return io.report(2, "courier: {e.path} is in use. Try again when the other visit has ended")
    }

    io.report(2, "courier: {failure}")
  }
}
