// Which bar of the song each of the parade's bars is. The song repeats from bar 1, and each time
// through is a pass, until a GOTO says otherwise.

// The parade's `bar` is the song's `form_bar`. That takes effect in the parade's bar `from`.
pub data Goto { bar: Int, form_bar: Int, from: Int }

// How many bars further on the song is than the parade's count.
pub fn Goto.skipped(self) -> Int { @form_bar - @bar }

// The same, said of a bar that's no later than `last`, in a song of this `length`.
pub fn Goto.said_by(self, last: Int, length: Int) -> Goto {
  require length >= 1

  // **The plan.** It's a GOTO that's accepted in the bar before `last`, and means the same.
  claim result.bar <= last and 1 <= result.form_bar <= length
  claim if @bar >= 1 and last >= 1 { result.bar >= 1 }
  claim (result.skipped() - @skipped()) % length == 0
  claim if @bar <= last and 1 <= @form_bar <= length { result == self }

  bar = min(@bar, last)
  Goto { ..self, bar, form_bar: (bar + @skipped() - 1).floor_mod(length) + 1 }
}

// The earlier GOTOs are kept for the bars that have gone by, which a section may still be playing.
// There's at most one for each bar, so they can't pile up faster than bars go by.
pub type Route { pub readonly gotos: List<Goto> = [] }
  claim every later in 0..@gotos.size {
    every earlier in 0..later { @gotos[earlier].from < @gotos[later].from }
  }

pub fn Route.new() -> Route { Route {} }

pub fn Route.add(edit self, added: Goto) {
  // **GOTO.** It changes no bar before it takes effect, and from there it's all that counts.
  claim every bar: Int {
    @skipped_at(bar)
      == if bar < added.from { (old self).skipped_at(bar) } else { added.form_bar - added.bar }
  }

  claim @gotos.last() == added

  @gotos.truncate(@gotos.partition_point(each => each.from < added.from))
  @gotos.push(added)
}

pub fn Route.skipped_at(self, bar: Int) -> Int {
  in_effect = @gotos.partition_point(each => each.from <= bar)
  if in_effect == 0 { 0 } else { @gotos[in_effect - 1].skipped() }
}

// Which bar of a song of this `length` is due in one of the parade's.
pub fn Route.bar_in_pass(self, length: Int, bar: Int) -> Int {
  require length >= 1
  claim 1 <= result <= length and (bar + @skipped_at(bar) - result) % length == 0
  claim if @gotos.is_empty() and bar >= 1 {
    (pass_of(length, bar, result) - 1) * length + result == bar
  }

  (bar + @skipped_at(bar) - 1).floor_mod(length) + 1
}

// The passes that have gone by are counted to the nearest, with a half going up.
pub fn pass_of(length: Int, bar: Int, form_bar: Int) -> Int {
  require length >= 1
  claim result >= 1 and 2 * (bar - form_bar - (result - 1) * length) < length
  claim result == 1 or 2 * (bar - form_bar - (result - 1) * length) >= -length

  max((2 * (bar - form_bar) + length).floor_div(2 * length) + 1, 1)
}
