// The bars in which a section plans not to play its pattern.

const max_breaks = 1000

pub type BarNumber = Int where 1 <= it <= 1_000_000

pub data Break { first: BarNumber, last: BarNumber } where first <= last

pub type Breaks { pub readonly planned: List<Break> = [] }

pub fn Breaks.new() -> Breaks { Breaks {} }

// Returns false if there's no room for it.
pub fn Breaks.add(edit self, added: Break) -> Bool {
  if @planned.has(added) { return true }
  if @planned.size >= max_breaks { return false }
  @planned.push(added)
  true
}

pub fn Breaks.covers(self, bar: Int) -> Bool {
  @planned.any(each => each.first <= bar <= each.last)
}
