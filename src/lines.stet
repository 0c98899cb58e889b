// The line in which partners wait to lead a folder. A partner is its position in the order added.
import bytes { Bytes }

pub type Line { pub readonly order: List<Size> }

pub Line is Bytes

// The others have yet to join it.
pub fn Line.starting_with(first: Size) -> Line { Line { order: [first] } }

pub fn Line.lead(self) -> Size { @order.first() else panic("a line starts with a partner") }

// Each partner that isn't in line joins just behind the one added before it, or if there's none, at
// the back. So a new line goes round in the order added.
pub fn Line.fill(edit self, partners: Size) {
  for partner in 0..partners {
    if @order.has(partner) { continue }
    place = if partner > 0 and @order.find(partner - 1) is some(at) { at + 1 } else { @order.size }
    @order.insert(place, partner)
  }
}

// The partner that led a trip moves to the back.
pub fn Line.end_trip(edit self) {
  led = @order.remove(0)
  @order.push(led)
}
