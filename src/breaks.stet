// The bars in which a section plans not to play its pattern: its breaks, which go by the parade's
// bars, and its rests, which come round in each pass of the song.
import ./bars { BarRange }
import ./route { Goto, Route }

const max_breaks = 1000

pub type Breaks {
  pub readonly planned: List<BarRange> = [],
  rests: List<Bool> = [],  // for each bar of a pass, or empty if there are none
  route: Route = Route.new(),
  pub readonly taken: List<BarRange> = [],  // as much of each canceled break or rest as had gone by
  canceled_at: Int = 0,                     // the time of the latest cancellation
}

pub fn Breaks.new() -> Breaks { Breaks {} }

// For a parade that starts again.
pub fn Breaks.start_again(edit self) {
  @taken.clear()
  @route = Route.new()
}

// Returns false if there's no room for it.
pub fn Breaks.add(edit self, added: BarRange) -> Bool {
  claim if old @planned.size < 1000 { result }
  claim every bar: Int {
    @covers(bar) == ((old self).covers(bar) or (result and added.first <= bar <= added.last))
  }

  if @planned.has(added) { return true }
  if @planned.size >= max_breaks { return false }
  @planned.push(added)
  true
}

// Cancels the planned breaks at `time`, which is in `bar`.
pub fn Breaks.cancel(edit self, bar: Int, time: Int) {
  claim @planned.is_empty()
  claim every each: Int { @is_rest(each) == (old self).is_rest(each) }

  // **The past stands.** The bars that have gone by in a break stay excused, and no others are.
  claim every each: Int {
    spans(@taken, each) == (spans(old @taken, each) or (each <= bar and spans(old @planned, each)))
  }

  // What was played in them before now stays ignored.
  claim every each: Int {
    every played: Int {
      if each <= bar and played < time and (old self).covers_strike(each, played) {
        @covers_strike(each, played)
      }
    }
  }

  for each in replace(edit @planned, []) {
    if each.first <= bar {
      keep(edit @taken, BarRange { ..each, last: min(each.last, bar) })
    }
  }

  @canceled_at = time
}

// Changes the rests at `time`, which is in `bar`.
pub fn Breaks.set_rests(edit self, take rests: List<Bool>, take route: Route, bar: Int, time: Int) {
  claim @rests == rests and @route == route and @planned == old @planned

  // **The past stands.** If a rest has gone by, it or a later one stays excused.
  claim every rest: Int {
    if rest <= bar and (old self).is_rest(rest) {
      @is_rest(rest) or @taken.any(each => each.first <= bar and rest <= each.last)
    }
  }

  // So does all that was excused before, and no bar but one of a rest that has gone by is added.
  claim every each: Int {
    (if spans(old @taken, each) { spans(@taken, each) })
      and if spans(@taken, each) {
        spans(old @taken, each) or (each <= bar and (old self).is_rest(each))
      }
  }

  if rests == @rests and route == @route { return }
  @keep_latest_rest(0, bar, time)
  @rests = rests
  @route = route
}

// Moves the rests at `time`, which is in `bar`. A section that's ahead of the parade may already be
// in one that this takes away.
pub fn Breaks.go_to(edit self, goto: Goto, bar: Int, time: Int) {
  claim @planned == old @planned

  // **The past stands.** The bars before it keep their rests, and if a rest has gone by, it or a
  // later one stays excused.
  claim every each: Int {
    if each < goto.from { @is_rest(each) == (old self).is_rest(each) }
  }

  claim every rest: Int {
    if rest <= bar and (old self).is_rest(rest) {
      @is_rest(rest) or @taken.any(each => each.first <= bar and rest <= each.last)
    }
  }

  claim every each: Int {
    (if spans(old @taken, each) { spans(@taken, each) })
      and if spans(@taken, each) {
        spans(old @taken, each) or (each <= bar and (old self).is_rest(each))
      }
  }

  @keep_latest_rest(goto.from - 1, bar, time)
  @route.add(goto)
}

// Keeps the latest rest that's after `since` excused, as far as it has gone by `bar`.
fn Breaks.keep_latest_rest(edit self, since: Int, bar: Int, time: Int) {
  claim @planned == old @planned and @rests == old @rests and identical(@route, old @route)
  claim every rest: Int {
    if since < rest <= bar and (old self).is_rest(rest) {
      @taken.any(each => each.first <= bar and rest <= each.last)
    }
  }

  claim every each: Int {
    (if spans(old @taken, each) { spans(@taken, each) })
      and if spans(@taken, each) {
        spans(old @taken, each) or (each <= bar and (old self).is_rest(each))
      }
  }

  last = @latest_rest(since, bar) else return
  var first = last
  while last - first < @rests.size and @is_rest(first - 1) { first -= 1 }

  keep(edit @taken, BarRange { first, last })
  @canceled_at = time
}

// No break that's kept includes another, so they can't pile up faster than bars go by.
fn keep(edit breaks: List<BarRange>, added: BarRange) {
  claim every bar: Int {
    spans(breaks, bar) == (spans(old breaks, bar) or added.first <= bar <= added.last)
  }

  if breaks.any(each => each.includes(added)) { return }
  breaks.retain(each => not added.includes(each))
  breaks.push(added)
}

pub fn spans(breaks: [BarRange], bar: Int) -> Bool {
  breaks.any(each => each.first <= bar <= each.last)
}

pub fn Breaks.is_rest(self, bar: Int) -> Bool {
  bar >= 1 and not @rests.is_empty() and @rests[@route.bar_in_pass(@rests.size, bar) - 1]
}

pub fn Breaks.covers(self, bar: Int) -> Bool { spans(@planned, bar) or @is_rest(bar) }

// Whether a strike at `time`, which is in `bar`, was played in a break.
pub fn Breaks.covers_strike(self, bar: Int, time: Int) -> Bool {
  claim if @is_rest(bar) or @planned.any(each => each.first <= bar <= each.last) { result }
  claim if result {
    @is_rest(bar) or (@planned + @taken).any(each => each.first <= bar <= each.last)
  }

  @covers(bar) or (time < @canceled_at and spans(@taken, bar))
}

// How many bars have gone by at `bar`, counting from `since` or from the latest bar of a break
// or a rest.
pub fn Breaks.bars_without_break(self, since: Int, bar: Int) -> Int {
  claim result <= bar - since
  claim every each in @planned + @taken {
    if each.first <= bar { result <= max(bar - each.last, 0) }
  }

  claim every each: Int {
    if each <= bar and @is_rest(each) { result <= bar - each }
  }

  claim if (@planned + @taken).all(each => each.first > bar or each.last <= since)
      and every each in since + 1..=bar { not @is_rest(each) } {
    result == bar - since
  }

  rested = @latest_rest(since, bar) else since
  bar - max(rested, @latest_bar_up_to(bar) else since)
}

// The latest bar of a rest that's after `since`, and no later than `bar`.
fn Breaks.latest_rest(self, since: Int, bar: Int) -> Int? {
  if @rests.is_empty() { return none }
  for each in reverse since + 1..bar + 1 {
    if @is_rest(each) { return each }
  }

  none
}

// The latest bar of any break, no later than `bar`.
fn Breaks.latest_bar_up_to(self, bar: Int) -> Int? {
  latest = try (@planned + @taken).filter(each => each.first <= bar).max_by(each => each.last)
  min(latest.last, bar)
}

// The first and last of the bars without a break or a rest that `bar` is in, or else that follow
// it.
pub fn Breaks.stretch_at(self, bar: Int) -> (Int, Int) {
  var (first, last) = @between_breaks(bar)
  if @rests.is_empty() { return (first, last) }

  // Whatever the form has comes round within a pass of the latest GOTO.
  round_by = max(bar, @route.gotos.last()?.from else bar) + @rests.size
  var next = bar
  while next <= round_by and @is_rest(next) { next += 1 }

  first = max(first, (@latest_rest(0, next - 1) else 0) + 1)
  while next < last and not @is_rest(next + 1) { next += 1 }

  (first, min(next, last))
}

// The same, leaving the rests out of it.
pub fn Breaks.between_breaks(self, bar: Int) -> (Int, Int) {
  all = @planned + @taken
  ended = all.filter(each => each.first <= bar).max_by(each => each.last)?.last else 0
  next = all.filter(each => each.first > bar).min_by(each => each.first)
  (ended + 1, if next is some(each) { each.first - 1 } else { Int.max_value() })
}
