// What one section is written to play: its SECTION pattern, and its parts in the song's form.
import ./breaks { Break }
import ./pattern { Pattern }

const max_parts = 64

// The song's length in bars. It repeats from bar 1, and each time through is a pass.
pub type Form = Int where 1 <= it <= 1000

pub fn pass_of(form: Form, bar: Int) -> Int { (bar - 1).floor_div(form) + 1 }

pub fn bar_in_pass(form: Form, bar: Int) -> Int { (bar - 1).floor_mod(form) + 1 }

// What's played in some bars of each pass. With no pattern, it's a rest.
pub data Part { bars: Break, pattern: Pattern? }

pub type Misfit = no_form | bad_bars | overlap | full

// Returns the parts with one more, which replaces any that has the same bars.
pub fn with_part(parts: [Part], added: Part) -> List<Part> fails Misfit {
  others = parts.filter(each => each.bars != added.bars)
  if others.any(each => each.bars.overlaps(added.bars)) { fail :overlap }
  if others.size >= max_parts { fail :full }
  (others + [added]).sorted_by(each => each.bars.first)
}

pub type Score {
  pub readonly pattern: Pattern,
  pub readonly parts: List<Part>,  // in order of bar
  form: Form?,                     // none if it makes no difference to this section
}

pub fn Score.new(take pattern: Pattern, form: Form?, take parts: List<Part>) -> Score fails Misfit {
  length = form else {
    if not parts.is_empty() { fail :no_form }
    return Score.plain(pattern)
  }

  if parts.any(each => each.bars.last > length) { fail :bad_bars }
  if parts.is_empty() and length * pattern.steps_per_bar % pattern.repeat() == 0 {
    return Score.plain(pattern)
  }

  Score { pattern, parts, form }
}

// One pattern, over and over.
pub fn Score.plain(take pattern: Pattern) -> Score { Score { pattern, parts: [], form: none } }

// For each bar of a pass, whether it's a rest. It's empty if none is.
pub fn Score.rests(self) -> List<Bool> {
  rests = List.filled_by(@form else 0, at => {
    @parts.any(each => each.pattern is none and each.bars.first <= at + 1 <= each.bars.last)
  })

  if rests.has(true) { rests } else { [] }
}
