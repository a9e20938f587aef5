// Whole parades, played by simulated drummers at 140 beats a minute.
import ./band { Drummer, ramp, steady }
import ./drift { Verdict }

const sound_speed = 0.3461  // meters a millisecond, at 25 degrees

// A section that starts `x` meters from the lead, and plays along with what it hears of it.
data Wing {
  name: Name,
  drummer: Drummer,
  x: F64 = 0.0,
  moves: F64 = 0.0,        // how many meters it moves between bars 20 and 60
  by_eye: Bool = false,    // It watches the conductor instead.
  pushes_from: Int = 999,  // From this bar on it gains `push` milliseconds a bar.
  push: F64 = 6.0,
  sensors: Int = 1,
}

fn Wing.x_at(self, position: F64) -> F64 { @x + @moves * ramp(position, 20.0, 60.0) }

fn Wing.lateness_at(self, position: F64) -> F64 {
  heard = if @by_eye { 0.0 } else { @x_at(position).abs() / sound_speed }
  heard - @push * max(position - F64(@pushes_from), 0.0)
}

fn human(rhythm: Str, seed: Int) -> Drummer {
  Drummer { rhythm, swing: band.samba_swing, jitter: 6.0, loss: 0.03, seed }
}

// The first wing is the lead.
fn lined_up(wings: [Wing]) -> Parade {
  var parade = Parade {}
  for wing in wings {
    parade.set_section(wing.name, wing.drummer.pattern(), band.start)
  }

  parade.start(band.start, 140.0, band.start)
  parade
}

// Plays these bars, in which sections keep their breaks. Returns every section and verdict other
// than `:in_time` that the crew could have read. Nobody may be lost.
fn Parade.play(
  edit self,
  wings: [Wing],
  first: Int,
  last: Int,
  lead_at: fn(F64) -> F64,
) -> List<(Name, Verdict)> {
  var strikes = List<Strike>()
  for wing in wings {
    for sensor in 0..wing.sensors {
      drummer = Drummer { ..wing.drummer, seed: wing.drummer.seed * 100 + sensor }
      for played in drummer.play(first, last, at => lead_at(at) + wing.lateness_at(at)) {
        bar = drummer.score().bar_of(played.place)
        if @sections.at(wing.name).breaks.covers(bar) { continue }
        position = Position { x: wing.x_at(F64(bar)), y: 0.0 }
        strikes.push(Strike {
          section: wing.name,
          sensor: "s{sensor}",
          time: played.time,
          position,
        })
      }
    }
  }

  // The network holds back some sensors' reports.
  var drifts = List<(Name, Verdict)>()
  for strike in strikes.sorted_by(each => each.time + 70 * (each.time % 3)) {
    _ = @hear(strike, strike.time)
    run = @run else panic("it was started")
    for wing in wings {
      expect @footing(run, wing.name, strike.time) is not :lost
      verdict = @trend(wing.name, run.pulse.bar_at(strike.time))?.verdict else continue
      if verdict is not :in_time { _ = drifts.push_unique((wing.name, verdict)) }
    }
  }

  drifts
}

fn Parade.is_in_time(self, name: Name, bar: Int) -> Bool { @trend(name, bar)?.verdict == :in_time }

fn bateria(seed: Int) -> List<Wing> {
  [
    Wing { name: "surdo", drummer: human(band.surdo, seed), sensors: 2 },
    Wing { name: "caixa", drummer: human(band.caixa, seed + 50), x: 100.0, sensors: 3 },
    Wing { name: "tamborim", drummer: human(band.tamborim, seed + 100), x: -60.0 },
  ]
}

type Percent = Int where -25 <= it <= 25
type Choice = Int where 0 <= it < 8
type Meters = Int where 0 <= it <= 300

test "no steady swing is reported as drift, in any rhythm and at any distance" (
  rhythms: (Choice, Choice),
  swings: ([Percent; 4], [Percent; 4]),
  meters: Meters,
) {
  set_time_limit(120s)
  lead = Drummer { rhythm: band.rhythms[rhythms.0], swing: swings.0.map(it => F64(it) / 100.0) }
  other = Drummer { rhythm: band.rhythms[rhythms.1], swing: swings.1.map(it => F64(it) / 100.0) }
  wings = [
    Wing { name: "lead", drummer: lead },
    Wing { name: "other", drummer: other, x: F64(meters) },
  ]
  var parade = lined_up(wings)
  expect parade.play(wings, 1, 32, steady) == []
  expect parade.is_in_time("lead", 32) and parade.is_in_time("other", 32)
}

type Beats = Int where 40 <= it <= 240

test "swing with human timing isn't drift, at any tempo, for the lead or for the others" (
  rhythms: (Choice, Choice),
  swings: ([Percent; 4], [Percent; 4]),
  tempo: Beats,
  seed: u8,
) {
  set_time_limit(120s)
  lead = Drummer {
    rhythm: band.rhythms[rhythms.0],
    swing: swings.0.map(it => F64(it) / 100.0),
    jitter: 3.0,
    seed: Int(seed),
  }

  other = Drummer {
    rhythm: band.rhythms[rhythms.1],
    swing: swings.1.map(it => F64(it) / 100.0),
    jitter: 3.0,
    seed: Int(seed) + 1,
  }

  wings = [Wing { name: "lead", drummer: lead }, Wing { name: "other", drummer: other, x: 100.0 }]
  var parade = lined_up(wings)
  parade.start(band.start, F64(tempo), band.start)
  expect parade.play(wings, 1, 40, at => steady(1.0 + (at - 1.0) * 140.0 / F64(tempo))) == []
  expect parade.is_in_time("lead", 40) and parade.is_in_time("other", 40)
}

test "a swinging lead's gain is what it has gained on the director's tempo in four bars" {
  (push, verdict) =
    each((-12, Verdict.dragging), (-9, :in_time), (0, :in_time), (9, :in_time), (12, :rushing))
  drummer = Drummer { rhythm: each(band.rhythms), swing: band.samba_swing }
  wings = [Wing { name: "lead", drummer, pushes_from: 1, push: F64(push) }]
  var parade = lined_up(wings)
  _ = parade.play(wings, 1, 32, steady)
  trend = parade.trend("lead", 32) else panic("it has no verdict")
  expect trend.verdict == verdict and (trend.ahead - 4 * push).abs() <= 2
}

test "a section that falls 80 meters back, or closes up, is in time by ear or by eye" {
  var wings = bateria(each(0..3))
  wings[1].moves = each(80.0, -80.0)
  wings[1].by_eye = each(false, true)
  var parade = lined_up(wings)
  expect parade.play(wings, 1, 80, steady) == []
  expect parade.is_in_time("caixa", 80)
}

test "rushing is seen while the section is still behind the lead, and traced to who began it" {
  var wings = bateria(each(0..5))
  wings[1].pushes_from = 30
  wings[2].pushes_from = 38
  var parade = lined_up(wings)
  expect parade.play(wings, 1, 55, steady) == [("caixa", :rushing), ("tamborim", :rushing)]

  origin = parade.origin else panic("nobody began it")
  expect origin.section == "caixa" and origin.spot.position.x == 100.0
  expect 31 <= origin.spot.bar <= 36
  expect (parade.trend("caixa", 55)?.ahead else 0) is 120..=160
}

test "falling back doesn't hide rushing, and dragging isn't taken for sound" {
  var wings = bateria(1)
  wings[1] = Wing { ..wings[1], moves: 60.0, pushes_from: 30, push: 8.0 }
  wings[2] = Wing { ..wings[2], pushes_from: 30, push: -4.0 }
  var parade = lined_up(wings)
  drifts = parade.play(wings, 1, 55, steady)
  expect drifts.size == 2
    and drifts.has(("caixa", :rushing))
    and drifts.has(("tamborim", :dragging))
}

fn speeding_up(position: F64) -> F64 { steady(position) - 0.3 * max(position - 20.0, 0.0).powi(2) }

test "when everyone follows a lead that speeds up, only the lead is rushing" {
  wings = bateria(each(0..3))
  var parade = lined_up(wings)
  expect parade.play(wings, 1, 60, speeding_up) == [("surdo", :rushing)]
  expect parade.origin?.section == "surdo"
}

test "a new tempo from the director isn't rushing" {
  wings = bateria(1)
  var parade = lined_up(wings)
  _ = parade.play(wings, 1, 19, steady)
  parade.set_tempo(144.0, grid.nearest(steady(20.0)))
  expect parade.play(wings, 20, 50, at => steady(20.0 + (at - 20.0) * 140.0 / 144.0)) == []
  expect parade.is_in_time("surdo", 50)
}

test "after a long break for everyone, nobody is lost or drifting, whoever comes in first" {
  wings = bateria(each(0..3))
  var parade = lined_up(wings)
  parade.add_break(none, BarRange { first: 21, last: 36 })
  parade.add_break(each("surdo", "caixa"), BarRange { first: 37, last: 46 })
  late = each(-130.0, 0.0, 130.0)
  expect parade.play(wings, 1, 70, at => steady(at) + late * ramp(at, 25.0, 30.0)) == []
  expect wings.all(wing => parade.is_in_time(wing.name, 70))
}

// The tempo rises by 4% and comes back, which gains a second and a half.
fn surging(position: F64) -> F64 {
  share = ramp(position, 21.0, 81.0)
  steady(position) - 1500.0 * share * share * (3.0 - 2.0 * share)
}

test "the others keep the count while the lead sits out and the tempo wanders" {
  wings = bateria(1)
  var parade = lined_up(wings)
  parade.add_break("surdo", BarRange { first: 21, last: 80 })
  expect parade.play(wings, 1, 110, surging) == []
  expect wings.all(wing => parade.is_in_time(wing.name, 110))
}

test "a new lead is the one that the others are judged against" {
  var wings = bateria(1)
  wings[1].by_eye = true
  wings[2].by_eye = true
  var parade = lined_up(wings)
  _ = parade.play(wings, 1, 20, steady)
  parade.set_lead("tamborim", grid.nearest(steady(21.0)))
  wings[0].pushes_from = 30
  expect parade.play(wings, 21, 50, steady) == [("surdo", :rushing)]
}

test "a section isn't lost when breaks leave it too few bars to be found in" {
  wings = bateria(1)
  var parade = lined_up(wings)
  for first in 20..80 by 7 {
    parade.add_break("caixa", BarRange { first, last: first + 3 })
  }

  expect parade.play(wings, 1, 95, steady) == []
  expect parade.is_in_time("caixa", 95)
}

type Bars = Int where 1 <= it <= 12
type Pace = Int where 60 <= it <= 160  // percent of the planned bar

type Mishap =
  | play(bars: Bars, pace: Pace, rhythm: Choice, meters: Meters)
  | pause(Bars)
  | plan_break(Bars)
  | change_pattern(Choice)
  | change_lead(Bool)
  | change_tempo(Pace)
  | write_part(is_surdo: Bool, first: Bars, length: Bars, rhythm: Choice?)
  | drop_form
  | go_to(bar: Bars?, form_bar: Bars)

test "whatever is played and planned, no strike is taken twice" (mishaps: [Mishap; 8]) {
  set_time_limit(120s)
  wings = bateria(1)[..2].map(wing => Wing { ..wing, sensors: 1 })
  var parade = lined_up(wings), heard = List<Strike>(), now = grid.nearest(steady(11.0))
  _ = parade.play(wings, 1, 10, steady)
  for mishap in mishaps {
    match mishap {
      :play(bars, pace, rhythm, meters) => {
        bar_ms = band.bar_ms * F64(pace) / 100.0
        drummer = Drummer { rhythm: band.rhythms[rhythm] }
        for played in drummer.play(1, bars, at => F64(now + 1000) + (at - 1.0) * bar_ms) {
          for wing in wings {
            position = Position { x: wing.x + F64(meters), y: 0.0 }
            strike = Strike { section: wing.name, sensor: "s0", time: played.time, position }
            expect parade.hear(strike, strike.time) is not :repeated
            heard.push(strike)
          }
        }

        now += 1000 + grid.nearest(F64(bars) * bar_ms)
      }
      :pause(bars) => now += 1000 * bars
      :plan_break(bars) =>
        parade.add_break(none, BarRange { first: 12 + bars, last: 12 + 2 * bars })
      :change_pattern(rhythm) =>
        parade.set_section("caixa", human(band.rhythms[rhythm], 1).pattern(), now)
      :change_lead(is_surdo) => parade.set_lead(if is_surdo { "surdo" } else { "caixa" }, now)
      :change_tempo(pace) => parade.set_tempo(14_000.0 / F64(pace), now)
      :write_part(is_surdo, first, length, rhythm) => {
        parade.set_form(12, now)
        added = Part {
          bars: BarRange { first, last: min(first + length - 1, 12) },
          pattern: rhythm.map(it => human(band.rhythms[it], 1).pattern()),
        }

        parade.add_part(
          if is_surdo { "surdo" } else { "caixa" },
          added,
          now,
        ) catch Misfit(:overlap) {}
      }
      :drop_form => parade.set_form(none, now)
      :go_to(bar, form_bar) => {
        parade.set_form(12, now)
        parade.go_to(bar, form_bar, now) catch Misfit(:bad_bars) {}
      }
    }
  }

  for strike in heard { expect parade.hear(strike, now) == :repeated }
}
