// One stop on the courier's route.
import io
import ./bag { Bag, Pocket }
import ./ledger { Ledger }
import ./lines { Route }
import ./link { Link }
import ./names { StationName }
import ./packing
import ./queueing
import ./report { Report }
import ./station { Station }
import ./survey
import ./unpacking
import ./versions { Id }

// Prints the report, and returns whether there were no problems. Trouble with one partner or one
// file doesn't hold up the rest.
pub fn visit(edit here: Station, carried: Bag, space: Size?, new_route: Route?) -> Bool {
  // No partner is left out, however many there are.
  claim if succeeds {
    every partner in (old here).profile.partners { Link.open(_, partner) called }
  }

  // A station only ever acts under its own name.
  claim before catch_up(_, acting_as, _, _) { acting_as == (old here).profile.name }
  claim before packing.pack(_, profile, _, _, _, _) { profile.name == (old here).profile.name }

  // Who leads is settled before anything is packed, and so is the stamp that the bag is known by.
  claim before packing.pack(_, _, packed, _, _, _) { Station.begin_visit(_, _, packed, _) called }

  var problems = List<Text>()
  name = here.profile.name
  stamp = Id.random()
  here.begin_visit(survey.of(carried, name, here.profile.partners), stamp, new_route) catch e {
    problems.push("Couldn't save {e.unquoted()}.")
  }

  carried.clear_pieces(edit problems)
  var links = List<Link>(), repeats = Map<Text, Int>()
  for partner in here.profile.partners {
    var link = Link.open(here.home, partner) catch e {
      problems.push("Couldn't trade with {partner}: {e}.")
      continue
    }

    {
      repeats[partner] = catch_up(edit link, name, carried, edit problems)
    } catch e {
      problems.push("Couldn't finish trading with {partner}: {e.unquoted()}.")
    }

    links.push(link)
  }

  note_strangers(here, carried, edit problems)
  outcomes = packing.pack(carried, here.profile, stamp, links, space, edit problems)
  for link in links {
    carried.flush(name, link.partner) catch e { problems.push("Couldn't sync {e.unquoted()}.") }
  }

  here.end_visit(survey.of(carried, name, here.profile.partners), stamp) catch e {
    problems.push_unique("Couldn't save {e.unquoted()}.")
  }

  var report = Report {}
  stops = here.profile.stops()
  if here.profile.leads.route() is :only(_) { report.add_route(stops) }
  for link in links {
    report.add_partner(
      name,
      link.partner,
      link.ledger,
      stops.has(link.partner),
      outcomes,
      repeats.get(link.partner) else 0,
    )
  }

  report.add_problems(problems)
  io.write_stdout(report.text)

  // News is only forgotten once it's told, so a visit that's cut off leaves its news to the next.
  for edit link in links {
    if link.ledger.has_news() { link.change((edit ledger) => ledger.forget_news()) }
  }

  problems.is_empty()
}

// Brings the ledger up to date with the user's files and the bag, and returns the number of
// repeats.
fn catch_up(edit link: Link, here: StationName, carried: Bag, edit problems: List<Text>) -> Int {
  // It only opens what this partner has addressed to this station.
  claim before unpacking.take_parcels(_, _, pocket, _) {
    pocket.from == old link.partner and pocket.to == here
  }

  // The only receipt that counts is a sound one from this partner to this station.
  claim before Ledger.accept(_, receipt) {
    any Bag.read_receipt(_, pocket) returned :sound(found, _) {
      identical(found, receipt) and pocket.from == old link.partner and pocket.to == here
    }
  }

  // The order matters. A half-unpacked file would look like the user's own edit, and an edit has
  // to be queued before an arrival can be compared with it. A receipt frees room for both.
  pocket = Pocket { from: link.partner, to: here }
  unpacking.finish(edit link, edit problems)
  unpacking.take_receipt(edit link, carried, pocket, edit problems)
  queueing.queue_changes(edit link, edit problems)
  unpacking.take_parcels(edit link, carried, pocket, edit problems)
}

fn note_strangers(here: Station, carried: Bag, edit problems: List<Text>) {
  senders = carried.senders_to(here.profile.name) catch e {
    problems.push("Couldn't read {e.unquoted()}.")
    return
  }

  for sender in senders {
    if here.profile.partners.has(sender) { continue }
    problems.push("Left mail from {sender} in the folder. To trade with it, use `courier add`.")
  }
}
