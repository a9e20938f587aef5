// The bars in which a section plans not to play its pattern.

const max_breaks = 1000

pub type BarNumber = Int where 1 <= it <= 1_000_000

pub data Break { first: BarNumber, last: BarNumber } where first <= last

pub type Breaks { pub readonly planned: List<Break> = [] }

pub fn Breaks.new() -> Breaks { Breaks {} }

// Returns false if there's no room for it.
pub fn Breaks.add(edit self, added: Break) -> Bool {
  if @planned.has(added) { return true }
  if @planned.size >= max_breaks { return false }
  @planned.push(added)
  true
}

pub fn Breaks.covers(self, bar: Int) -> Bool {
  @planned.any(each => each.first <= bar <= each.last)
}

// How many bars have gone by at `bar`, counting from `since` or from the latest bar of a break.
pub fn Breaks.bars_without_break(self, since: Int, bar: Int) -> Int {
  claim result <= bar - since
  claim every each in @planned {
    if each.first <= bar { result <= max(bar - each.last, 0) }
  }

  claim if @planned.all(each => each.first > bar or each.last <= since) { result == bar - since }

  bar - max(since, @latest_bar_up_to(bar) else since)
}

// The latest bar of any break, no later than `bar`.
pub fn Breaks.latest_bar_up_to(self, bar: Int) -> Int? {
  latest = try @planned.filter(each => each.first <= bar).max_by(each => each.last)
  min(latest.last, bar)
}
