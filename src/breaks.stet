// The bars in which a section plans not to play its pattern.

const max_breaks = 1000

pub type BarNumber = Int where 1 <= it <= 1_000_000

pub data Break { first: BarNumber, last: BarNumber } where first <= last

fn Break.includes(self, other: Break) -> Bool { @first <= other.first and other.last <= @last }

pub fn Break.overlaps(self, other: Break) -> Bool { @first <= other.last and other.first <= @last }

pub type Breaks {
  pub readonly planned: List<Break> = [],
  pub readonly taken: List<Break> = [],  // as much of each canceled break as had gone by
  canceled_at: Int = 0,                  // the time of the latest cancellation
}

pub fn Breaks.new() -> Breaks { Breaks {} }

// For a parade that starts again.
pub fn Breaks.forget_taken(edit self) { @taken.clear() }

// Returns false if there's no room for it.
pub fn Breaks.add(edit self, added: Break) -> Bool {
  claim if old @planned.size < 1000 { result }
  claim every bar: Int {
    @covers(bar) == ((old self).covers(bar) or (result and added.first <= bar <= added.last))
  }

  if @planned.has(added) { return true }
  if @planned.size >= max_breaks { return false }
  @planned.push(added)
  true
}

// Cancels the plan at `time`, which is in `bar`.
pub fn Breaks.cancel(edit self, bar: Int, time: Int) {
  claim @planned.is_empty()

  // **The past stands.** The bars that have gone by in a break stay excused, and no others are.
  claim every each: Int {
    spans(@taken, each) == (spans(old @taken, each) or (each <= bar and spans(old @planned, each)))
  }

  // What was played in them before now stays ignored.
  claim every each: Int {
    every played: Int {
      if each <= bar and played < time and (old self).covers_strike(each, played) {
        @covers_strike(each, played)
      }
    }
  }

  for each in replace(edit @planned, []) {
    if each.first <= bar {
      keep(edit @taken, Break { ..each, last: min(each.last, bar) })
    }
  }

  @canceled_at = time
}

// No break that's kept includes another, so they can't pile up faster than bars go by.
fn keep(edit breaks: List<Break>, added: Break) {
  claim every bar: Int {
    spans(breaks, bar) == (spans(old breaks, bar) or added.first <= bar <= added.last)
  }

  if breaks.any(each => each.includes(added)) { return }
  breaks.retain(each => not added.includes(each))
  breaks.push(added)
}

fn spans(breaks: [Break], bar: Int) -> Bool { breaks.any(each => each.first <= bar <= each.last) }

pub fn Breaks.covers(self, bar: Int) -> Bool { spans(@planned, bar) }

// Whether a strike at `time`, which is in `bar`, was played in a break.
pub fn Breaks.covers_strike(self, bar: Int, time: Int) -> Bool {
  claim if @planned.any(each => each.first <= bar <= each.last) { result }
  claim if result {
    (@planned + @taken).any(each => each.first <= bar <= each.last)
  }

  @covers(bar) or (time < @canceled_at and spans(@taken, bar))
}

// How many bars have gone by at `bar`, counting from `since` or from the latest bar of a break.
pub fn Breaks.bars_without_break(self, since: Int, bar: Int) -> Int {
  claim result <= bar - since
  claim every each in @planned + @taken {
    if each.first <= bar { result <= max(bar - each.last, 0) }
  }

  claim if (@planned + @taken).all(each => each.first > bar or each.last <= since) {
    result == bar - since
  }

  bar - max(since, @latest_bar_up_to(bar) else since)
}

// The latest bar of any break, no later than `bar`.
fn Breaks.latest_bar_up_to(self, bar: Int) -> Int? {
  latest = try (@planned + @taken).filter(each => each.first <= bar).max_by(each => each.last)
  min(latest.last, bar)
}

// The first and last of the bars without a break that `bar` is in, or else that follow it.
pub fn Breaks.stretch_at(self, bar: Int) -> (Int, Int) {
  all = @planned + @taken
  ended = all.filter(each => each.first <= bar).max_by(each => each.last)?.last else 0
  next = all.filter(each => each.first > bar).min_by(each => each.first)
  (ended + 1, if next is some(each) { each.first - 1 } else { Int.max_value() })
}
