import ./band { Drummer, steady }
import ./bars { BarRange }

// A track that has followed the first eight bars, and knows the drummer's swing.
fn following(drummer: Drummer) -> Track {
  rhythm = drummer.pattern()
  swing = List.filled_by(rhythm.slots(), slot => {
    late: F64? = drummer.swing[slot % drummer.swing.size] / F64(rhythm.steps_per_bar)
    late
  })

  hits =
    drummer.play(1, 8, steady).map(it => Hit { place: it.place, strikes: 1, total_time: it.time })
  Track.new(drummer.score(), Grid.through(1.0, F64(band.start), band.bar_ms), swing, hits, 8)
}

fn Track.hear(edit self, time: Int) -> Match {
  _ = @close_bars(time)
  @add(time, Breaks.new())
}

test "every strike finds its own place while the tempo climbs from 140 to 150" {
  drummer = Drummer { rhythm: each(band.rhythms), swing: band.samba_swing, jitter: 4.0 }
  var track = following(drummer)
  for played in drummer.play(9, 120, at => steady(at) - 0.25 * (at - 9.0).powi(2)) {
    expect track.hear(played.time) == :matched(played.place)
  }

  expect (track.grid.tempo() - 149.7).abs() < 1.5
}

test "steady swing moves neither the tempo nor the downbeats" {
  drummer = Drummer { rhythm: each(band.rhythms), swing: band.samba_swing, loss: 0.1 }
  var track = following(drummer)
  for played in drummer.play(9, 60, steady) {
    for downbeat in track.close_bars(played.time) {
      expect (F64(downbeat.time) - steady(F64(downbeat.bar))).abs() <= 1.5
    }

    _ = track.add(played.time, Breaks.new())
    expect (track.grid.tempo() - 140.0).abs() < 0.1
  }
}

test "a strike between two strokes matches neither" {
  var track = following(Drummer { rhythm: "x...x..." })
  expect track.hear(nearest(steady(9.25))) == :stray
}

test "a strike may be overtaken, but not by two bars" {
  var track = following(Drummer { rhythm: "x...x..." })
  expect track.hear(nearest(steady(10.5))) == :matched(84)
  expect track.hear(nearest(steady(9.0))) == :matched(72)
  expect track.hear(nearest(steady(11.5))) == :matched(92)
  expect track.hear(nearest(steady(9.5))) == :late
}

test "a break takes the strikes of its own bars, even at its edges" {
  var track = following(Drummer { rhythm: "x...x..." }), planned = Breaks.new()
  _ = planned.add(BarRange { first: 9, last: 9 })
  expect track.add(nearest(steady(9.0)) - 10, planned) == :in_break
  expect track.add(nearest(steady(9.3)), planned) == :in_break
  expect track.add(nearest(steady(10.0)) - 10, planned) == :matched(80)
}

type Steps = Int where -16 <= it <= 16
type Slot = Int where 0 <= it < 32

test "a beat is given up if its section leaps by whole steps, unless that sounds the same" (
  is_long: Bool,
  rests: [Slot; 3],
  steps: Steps,
) {
  bars = if is_long { 4 } else { 1 }
  marks = List.filled_by(8 * bars, slot => if rests.any(it => it % (8 * bars) == slot) {
    "."
  } else {
    "x"
  })

  drummer = Drummer { rhythm: marks.chunks(8).map(bar => bar.join("")).join("|") }
  var track = following(drummer), was_given_up = false
  for played in drummer.play(9, 24, at => steady(at + F64(steps) / 8.0)) {
    if played.time <= nearest(steady(8.9)) { continue }
    _ = track.close_bars(played.time)
    if not track.is_trusted_at(played.time) { was_given_up = true }
    _ = track.add(played.time, Breaks.new())
  }

  expect was_given_up == (steps % drummer.pattern().repeat() != 0)
}

test "a section that always plays one stroke too many, or too few, keeps its beat" {
  var track = following(Drummer { rhythm: "xxx.xxx." })
  for played in (Drummer { rhythm: each("xxxxxxx.", "xxx.xx..", "xxx.xx.x") }).play(9, 24, steady) {
    _ = track.hear(played.time)
    expect track.is_trusted_at(played.time)
  }
}

test "a beat that's buried in stray strikes is no longer trusted" {
  var track = following(Drummer { rhythm: "x...x..." })
  for played in (Drummer { rhythm: "x.x.x.x." }).play(9, 12, steady) { _ = track.hear(played.time) }

  expect not track.is_trusted_at(nearest(steady(12.9)))
}
