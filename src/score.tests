import ./band

fn rhythm(text: Str) -> Pattern { pattern.parse(text) else panic("a bad rhythm") }

fn written(first: Int, last: Int, text: Str) -> Part {
  Part { bars: BarRange { first, last }, pattern: pattern.parse(text) }
}

// One bar, as it would be written in a pattern.
fn Score.marks(self, bar: Int) -> Text {
  if @is_rest(bar) { return "rest" }
  List
    .filled_by(@pattern_at(bar).steps_per_bar, step => {
      if @is_struck(bar * @places_per_bar + step * @step_in(bar)) { "x" } else { "." }
    })
    .join("")
}

fn agogo() -> Score {
  parts = [written(4, 6, "x..x..x.|x.x.x..."), written(7, 7, "xxxxxx"), written(8, 8, "rest")]
  Score.new(rhythm("x.xx.x..|x.x..x.."), 9, parts)
}

test "a part counts from its first bar, and the section's own pattern from the top of each pass" {
  top = 1 + 9 * each(0, 1, 500)
  expect List.filled_by(9, at => agogo().marks(top + at)) == [
    "x.xx.x..", "x.x..x..", "x.xx.x..", "x..x..x.", "x.x.x...", "x..x..x.", "xxxxxx", "rest",
    "x.xx.x..",
  ]
}

test "a point of the bar has the same slot in every pattern" {
  score = agogo()
  middles = [1, 2, 5, 7].map(bar => score.slot_of(bar * 24 + 12))
  expect middles.all(slot => slot is not none and slot == middles[0])
  expect score.slots() == 12
}

test "a pattern is unchanged until a part, a rest or the top of a pass cuts it off" {
  (first, last, is_unchanged) =
    each((1, 3, true), (3, 4, false), (4, 6, true), (8, 8, false), (9, 10, false))
  expect agogo().is_unchanged(first, last) == is_unchanged
}

test "a form makes no difference to a pattern that comes round with it" {
  (text, has_form) = each(("x.", false), ("x.|x.", false), ("x.|xx|..", false), ("x.|xx", true))
  expect Score.new(rhythm(text), 9, []).has_form == has_form
}

type Choice = Int where 0 <= it <= 8  // The last is a rest.
type Bars = Int where 1 <= it <= 5

test "a score's strokes are those of its parts, one after another" (parts: [(Choice, Bars); 4]) {
  var added = List<Part>(), marks = List<Text>()
  for (choice, length) in parts {
    text = band.rhythms.get(choice) else "rest"
    bars = text.split('|').list()
    added = with_part(added, written(marks.size + 1, marks.size + length, text))
    for at in 0..length { marks.push(bars[at % bars.size]) }
  }

  score = Score.new(rhythm("xxxxx"), marks.size, added)
  var positions = List<F64>()
  for at, bar in marks + marks {
    for step in 0..bar.size {
      if bar[step] == 'x' {
        positions.push(F64((at + 1) * bar.size + step) / F64(bar.size))
      }
    }
  }

  strokes = score.strokes(score.places_per_bar, (2 * marks.size + 1) * score.places_per_bar - 1)
  expect strokes.map(place => score.position_of(place)) == positions
  expect strokes.all(
    place => score.is_struck(place) and score.nearest_step(score.position_of(place)) == place
  )
}

fn one_goto(bar: Int, form_bar: Int) -> Route {
  var taken = Route.new()
  taken.add(route.Goto { bar, form_bar, from: bar })
  taken
}

test "after a GOTO the song goes on as written, and the bars before it are as they were" {
  moved = agogo().along(one_goto(12, 7))
  expect List.filled_by(7, at => moved.marks(10 + at))
    == ["x.xx.x..", "x.x..x..", "xxxxxx", "rest", "x.xx.x..", "x.xx.x..", "x.x..x.."]
}

test "a pattern that comes round with the form still counts from the top of the pass" {
  plain = Score.new(rhythm("x.|xx"), 32, [])
  moved = plain.along(one_goto(41, 8))
  expect [39, 40, 41, 42].map(bar => moved.marks(bar)) == ["x.", "xx", "xx", "x."]
  expect not moved.is_unchanged(40, 41) and moved.is_unchanged(41, 99)
  expect moved.along(Route.new()) == plain and plain.along(one_goto(41, 7)) == plain
}
