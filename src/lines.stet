// The line in which partners wait to lead a folder. A partner is its position in the order added.
import bytes { Bytes }

// The partners that a folder goes to. Those that are listed are in the order added.
pub type Route = everyone | only(List<Size>)

pub fn Route.has(self, partner: Size) -> Bool {
  match self {
    :everyone => true
    :only(partners) => partners.has(partner)
  }
}

pub type Line { pub readonly order: List<Size> }

pub Line is Bytes

// The others have yet to join it.
pub fn Line.starting_with(first: Size) -> Line { Line { order: [first] } }

pub fn Line.lead(self, route: Route) -> Size { @order[@lead_place(route)] }

fn Line.lead_place(self, route: Route) -> Size {
  @order.find_where(partner => route.has(partner)) else panic("someone in line is on the route")
}

// Each partner that isn't in line joins just behind the one added before it, or if there's none, at
// the back. So a new line goes round in the order added.
pub fn Line.fill(edit self, partners: Size) {
  for partner in 0..partners {
    if @order.has(partner) { continue }
    place = if partner > 0 and @order.find(partner - 1) is some(at) { at + 1 } else { @order.size }
    @order.insert(place, partner)
  }
}

// The partner that led a trip moves to the back.
pub fn Line.end_trip(edit self, route: Route) {
  led = @order.remove(@lead_place(route))
  @order.push(led)
}
