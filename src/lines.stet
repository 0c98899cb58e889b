// The line in which partners wait to lead a bag. A partner is its position in the order added.
import bytes { Bytes }

// The partners that a bag goes to. Those that are listed are in the order added.
pub type Route = everyone | only(List<Size>)

pub fn Route.has(self, partner: Size) -> Bool {
  match self {
    :everyone => true
    :only(partners) => partners.has(partner)
  }
}

pub type Line { pub readonly order: List<Size> }

pub Line is Bytes

// The others have yet to join it.
pub fn Line.starting_with(first: Size) -> Line { Line { order: [first] } }

pub fn Line.lead(self, route: Route) -> Size {
  claim @order.first_where(partner => route.has(partner)) == result

  @order[@lead_place(route)]
}

fn Line.lead_place(self, route: Route) -> Size {
  @order.find_where(partner => route.has(partner)) else panic("someone in line is on the route")
}

// Each partner that isn't in line joins just behind the one added before it, or if there's none, at
// the back. So a new line goes round in the order added.
pub fn Line.fill(edit self, partners: Size) {
  claim @order == filled(old @order, partners)

  for partner in 0..partners {
    if @order.has(partner) { continue }
    place = if partner > 0 and @order.find(partner - 1) is some(at) { at + 1 } else { @order.size }
    @order.insert(place, partner)
  }
}

// The partner that led a trip moves to the back.
pub fn Line.end_trip(edit self, route: Route) {
  claim @order == after_trip(old @order, route)

  led = @order.remove(@lead_place(route))
  @order.push(led)
}

pub spec fn filled(order: [Size], partners: Size) -> [Size] {
  claim every each: Size { result.has(each) == (order.has(each) or each < partners) }

  // Nobody gets a second place.
  claim every each: Size {
    result.count(other => other == each) <= max(order.count(other => other == each), 1)
  }

  // A line that has everyone stays as it is.
  claim if every each in 0..partners { order.has(each) } { result == order }

  if partners == 0 { return order }
  newest: Size = partners - 1
  others = filled(order, newest)
  if others.has(newest) { return others }
  place = if newest > 0 and others.find(newest - 1) is some(at) { at + 1 } else { others.size }
  others[..place] + [newest] + others[place..]
}

pub spec fn after_trip(order: [Size], route: Route) -> [Size] {
  claim is_permutation(result, order)

  led = order.find_where(partner => route.has(partner)) else return order
  order[..led] + order[led + 1..] + [order[led]]
}

// Whether the partner leads one of the next trips, if they have these routes.
spec fn leads_one(partner: Size, order: [Size], trips: [Route]) -> Bool {
  route = trips.first() else return false
  order.first_where(each => route.has(each)) == partner
    or leads_one(partner, after_trip(order, route), trips[1..])
}

// However the route changes among N partners, each leads one of any N trips that have it on the
// route. `among` may be everyone, or a route that stays the same.
pub proof fn no_partner_is_shut_out(partner: Size, order: [Size], trips: [Route], among: Route) {
  require order.has(partner) and among.has(partner)
  require every route in trips { route.is_within(among) }
  require trips.count(route => route.has(partner)) >= order.count(each => among.has(each))
  claim leads_one(partner, order, trips)

  turn_comes(partner, order, trips, among)
}

spec fn Route.is_within(self, other: Route) -> Bool {
  every partner: Size { not @has(partner) or other.has(partner) }
}

spec fn ahead_of(partner: Size, order: [Size], among: Route) -> Int {
  order[..order.find(partner) else 0].count(each => among.has(each))
}

proof fn turn_comes(partner: Size, order: [Size], trips: [Route], among: Route) {
  require order.has(partner)
  require every route in trips { route.is_within(among) }
  require trips.count(route => route.has(partner)) > ahead_of(partner, order, among)
  claim leads_one(partner, order, trips)

  if trips.first() is some(route) and order.first_where(each => route.has(each)) != partner {
    moves_up(partner, order, route, among)
    turn_comes(partner, after_trip(order, route), trips[1..], among)
  }
}

// A trip that another leads never sets a partner back, and moves it up if it was on the route.
proof fn moves_up(partner: Size, order: [Size], route: Route, among: Route) {
  require order.has(partner) and route.is_within(among)
  require order.first_where(each => route.has(each)) != partner

  spec next = after_trip(order, route)
  claim next.has(partner)
  claim ahead_of(partner, next, among) + Int(route.has(partner)) <= ahead_of(partner, order, among)

  at = order.find(partner) else 0
  if order.find_where(each => route.has(each)) is some(led) {
    if led < at {
      prove next.find(partner) == at - 1
      one_fewer(order[..led], order[led], order[led + 1..at], among)
    }
  }
}

proof fn one_fewer(front: [Size], gone: Size, back: [Size], among: Route) {
  require among.has(gone)
  claim (front + back).count(each => among.has(each)) + 1
    == (front + [gone] + back).count(each => among.has(each))
}

// Whether the line goes round in the order added.
spec fn goes_round(order: [Size]) -> Bool {
  every at in 0..order.size {
    order[at] == if order[0] + at < order.size { order[0] + at } else { order[0] + at - order.size }
  }
}

// So without routes, the lead always passes to the next partner added.
pub proof fn no_route_keeps_the_order(order: [Size]) {
  require goes_round(order)
  claim goes_round(after_trip(order, :everyone))
  claim if order.first() is some(lead) {
    after_trip(order, :everyone)[0] == if lead + 1 < order.size { lead + 1 } else { 0 }
  }
}

// A new line goes round from its first partner, however many partners have joined it since.
pub proof fn new_line_goes_round(first: Size, partners: Size) {
  spec order = filled([first], partners)
  spec wrap = max(partners - first, 1)
  claim order.size == wrap + min(first, partners)
  claim every at in 0..order.size {
    order[at] == if at < wrap { first + at } else { at - wrap }
  }

  claim if first < partners { goes_round(order) }

  if partners > 0 { new_line_goes_round(first, partners - 1) }
}
