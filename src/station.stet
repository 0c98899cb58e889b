// A station is a school's or an office's home folder:
//
//     PARTNER/           the work that it shares with that partner
//     .courier/station   its Profile
import bytes { Bytes }
import io
import system
import ./leads { Leads }
import ./lines { Route }
import ./link
import ./names { StationName }
import ./seal
import ./survey { Sighting, Survey }
import ./timeless
import ./versions { Id }

const records_folder = ".courier"
const profile_file = ".courier/station"

// How long a run waits for another to finish with a folder.
pub const lock_wait = 5s

pub data Profile { name: StationName, partners: List<StationName> = [], leads: Leads }

Profile is Bytes {
  is_saved = true
  version = 2

  fn upgrade(take old: ProfileV1) -> Profile {
    Profile { name: old.name, partners: old.partners, leads: Leads.new(old.lead, old.left) }
  }
}

// Fails unless each name is a partner's.
pub fn Profile.route_to(self, named: [Text]) -> Route {
  claim succeeds == every name in named {
    any partner in @partners { partner == name }
  }

  claim if succeeds {
    every at: Size {
      result.has(at) == (at < @partners.size and named.has(@partners[at]))
    }
  }

  strangers = named.filter(name => not @partners.any(partner => partner == name))
  if not strangers.is_empty() { fail Refusal.not_partners(strangers) }
  var route = List<Size>()
  for at, partner in @partners {
    if named.has(partner) { route.push(at) }
  }

  :only(route)
}

// The partners that the bag in hand goes to, in the order added.
pub fn Profile.stops(self) -> List<StationName> {
  match @leads.route() {
    :everyone => @partners
    :only(route) => route.map(at => @partners[at])
  }
}

// The partner that has the first turn in the bag in hand.
pub fn Profile.leader(self) -> StationName { @partners[@leads.current()] }

// From when there was one lead for all bags.
data ProfileV1 {
  name: StationName,
  partners: List<StationName> = [],
  // The position of the partner that leads. Older programs saved a count of visits here, which
  // wraps around to the same partner.
  lead: Size = 0,
  left: Survey? = none,  // The bag as the last visit left it.
}

ProfileV1 is Bytes { lead as "visits" }

// Why a station can't be used as asked.
pub type Refusal =
  | not_a_station(Text)
  | already_a_station(Text)
  | own_partner
  | overlap
  | not_partners(List<Text>)
  | two_routes

Refusal is Shown {
  fn text(self) -> LogLine {
    match self {
      :not_a_station(home) => "{home} isn't a station. Set it up with `courier init`"
      :already_a_station(home) => "{home} is already a station"
      :own_partner => "a station can't be its own partner"
      :overlap => "the station and the courier's folder can't be inside one another"
      :not_partners(strangers) => {
        listed = strangers.map(name => "\"{name}\"").join(" or ")
        "this station has no partner named {system.unquoted_line(listed)}"
      }
      :two_routes => "--to and --to-all can't be used together"
    }
  }
}

// An open station. No other run can change it until this is dropped.
pub type Station { pub readonly home: io.Folder, pub readonly profile: Profile, lock: io.Lock }
  // Nothing but the start of a visit moves a lead or changes a route.
  claim every method except [begin_visit] { identical(@profile.leads, (old self).profile.leads) }

  // Each partner keeps its place in the order.
  claim every method { @profile.partners.starts_with((old self).profile.partners) }

// It's safe to repeat this with the same name, as after a run that was cut off.
pub fn create(path: Path, name: StationName, partners: [StationName]) -> Station {
  if partners.has(name) { fail Refusal.own_partner }
  home = io.Folder.open_or_create(path)
  lock = home.lock(lock_wait)
  profile = if home.exists(profile_file) {
    read_profile(home)
  } else {
    Profile { name, leads: Leads.new() }
  }

  if profile.name != name { fail Refusal.already_a_station(home.name) }
  home.make_folders(records_folder)
  var station = Station { home, profile, lock }
  station.add_partners(partners)
  station
}

pub fn open(path: Path) -> Station {
  home = io.Folder.open_to_edit(path)
  lock = home.lock(lock_wait)
  profile = read_profile(home)
  Station { home, profile, lock }
}

fn read_profile(home: io.Folder) -> Profile {
  sealed = home.read(profile_file) catch io.Error { reason: :missing, .. } {
    fail Refusal.not_a_station(home.name)
  }

  body = seal.unwrap(sealed) else fail seal.Damaged { file: home.name_of(profile_file) }
  bytes.try_decode<Profile>(body) else fail seal.Damaged { file: home.name_of(profile_file) }
}

pub fn profile_size(home: io.Folder) -> Size { timeless.room_taken_by(home, profile_file) }

// Adding a partner again changes nothing.
pub fn Station.add_partners(edit self, partners: [StationName]) {
  if partners.has(@profile.name) { fail Refusal.own_partner }
  for partner in partners {
    link.create(@home, partner)
    @profile.partners.push_unique(partner)
  }

  @save(@profile)
}

// Settles where this bag goes, and who leads it. This comes before any change to it, so that a
// visit that's cut off isn't taken for a trip.
pub fn Station.begin_visit(edit self, found: Sighting, stamp: Id, new_route: Route?) {
  claim Leads.begin_visit.calls.size == 1
  claim before Leads.begin_visit(leads, seen, given, partners, route) {
    identical(leads, old @profile.leads)
      and identical(seen, found)
      and given == stamp
      and route == new_route
      and partners == (old @profile).partners.size
  }

  claim if succeeds {
    last Station.save(_, saved) returned _ and identical(saved, @profile)
  }

  @profile.leads.begin_visit(found, stamp, @profile.partners.size, new_route)
  @save(@profile)
}

// Saves the bag as it's left, for the next run.
pub fn Station.end_visit(self, last: Sighting, stamp: Id) {
  claim before Station.save(_, saved) {
    saved.leads.current() == @profile.leads.current()
      and saved.leads.route() == @profile.leads.route()
      and saved.leads.bags.last()?.line == @profile.leads.bags.last()?.line
      and saved.leads.last_passed_to == @profile.leads.last_passed_to
      and saved.partners == @profile.partners
  }

  var profile = copy @profile
  profile.leads.end_visit(last, stamp)
  @save(profile)
}

fn Station.save(self, profile: Profile) {
  @home.save(profile_file, seal.wrap(bytes.encode(profile)))
}
