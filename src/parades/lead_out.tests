// Keeping the count, and blaming the right section, while the lead is out.
import ../avenue { Avenue, Pace, humanly, staged, travel }
import ../band { Drummer, ramp }
import ../draws { Near, Setting, Share, Voice, followers, voices }
import ../grid { nearest }
import ../parade { Name }

// The section's sensor sends nothing in these bars.
fn Avenue.mute(edit self, name: Name, first: Int, last: Int) {
  (from, to) = (@time_at(F64(first)), @time_at(F64(last + 1)))
  @coming.retain(strike => strike.section != name or not (from <= strike.time < to))
}

test "a section that rushes while the lead is out is named, and those that kept time aren't" {
  (lead, x, late, rush, until, has_break) = each(
    ("x...x...", 20.0, 58.0, 300, 48.0, true),
    (band.caixa, 0.0, 1.0, 100, 48.0, true),
    (band.surdo, 20.0, 58.0, 600, 53.0, false),
  )
  var avenue = staged("""
    SECTION surdo {lead}
    SECTION caixa x.xx.x..
    SECTION agogo x...x..x
    SECTION tamborim x...x..x
    """)
  if has_break { avenue.say("BREAK surdo 33 48") }
  avenue.play_through("surdo", _ => 0.0)
  avenue.mute("surdo", 33, 48)
  avenue.play_through("caixa", at => -F64(rush) * ramp(at, 33.0, until))
  avenue.stand("agogo", x)
  avenue.play_through("agogo", _ => late)
  avenue.stand("tamborim", x)
  avenue.play_through("tamborim", _ => late)
  avenue.expect_from(75, [("caixa", rush), ("agogo", 0), ("tamborim", 0)])
}

test "when one section rushes and another drags while the lead is out, the third keeps the count" {
  var avenue = staged("""
    SECTION surdo x...x..x
    SECTION caixa x.xx.x..
    SECTION agogo x...x..x
    SECTION tamborim x...x..x
    BREAK surdo 33 48
    """)
  avenue.play_through("surdo", _ => 0.0)
  avenue.play_through("caixa", at => -150.0 * ramp(at, 33.0, 48.0))
  avenue.play_through("agogo", at => 150.0 * ramp(at, 33.0, 48.0))
  avenue.play_through("tamborim", _ => 0.0)
  avenue.expect_from(75, [("caixa", 150), ("agogo", -150), ("tamborim", 0)])
}

type Gain = Int where 70 <= it <= 600
type Absence = Int where 4 <= it <= 24
type Quickening = Int where -4 <= it <= 4

// Four sections stand at these places and play these voices. The lead is out from bar 33.
data Lineup {
  lead: Voice,
  others: [(Voice, Near); 3],
  absence: Absence,
  is_planned: Bool,
  quickening: Quickening,  // what the tempo gains while it's out
  seed: u8?,               // for human timing
}

// The lead has played, and the followers haven't.
fn Lineup.stage(self) -> Avenue {
  var plan = "SECTION surdo {voices[@lead]}"
  for at, name in followers { plan.add("\nSECTION {name} {voices[@others[at].0]}") }

  last = 32 + @absence
  if @is_planned { plan.add("\nBREAK surdo 33 {last}") }
  pace = Pace { to: 120.0 + F64(@quickening * @absence) / 24.0, first: 33.0, last: F64(last) }
  var avenue = staged(plan, pace)
  avenue.play_through("surdo", _ => 0.0, humanly(@seed, 0))
  avenue.mute("surdo", 33, last)
  avenue
}

type Follower = Int where 0 <= it < 3

test "whoever drifts while the lead is out is named, and the count holds, whatever arrives first" (
  lineup: Lineup,
  drifter: Follower,
  gain: Gain,
  is_rush: Bool,
  lags: [Share; 3],
) {
  set_time_limit(120s)

  var avenue = lineup.stage(), aheads = List<(Str, Int)>()

  // This is README's limit: a drift that stops at whole repeats within the bar is called in time.
  pattern = Drummer { rhythm: voices[lineup.others[drifter].0] }.pattern()
  repeat = nearest(pattern.length_of(pattern.repeat()) * 120_000.0 / avenue.pace.to)
  if pattern.repeat() < pattern.steps_per_bar and (gain + 35) % repeat <= 70 { return }
  for at, name in followers {
    x = F64(lineup.others[at].1)
    ahead = if at != drifter { 0 } else if is_rush { gain } else { -gain }
    until = 33.0 + F64(max(lineup.absence, gain / 20))
    avenue.stand(name, x)
    avenue.play_through(
      name,
      position => travel(0.0, x) - F64(ahead) * ramp(position, 33.0, until),
      humanly(lineup.seed, at + 1),
    )
    aheads.push((name, ahead))
  }

  for at, name in followers { avenue.hold_back(name, lags[at]) }

  avenue.call_tempo_in(68)
  avenue.expect_from(80, aheads, humanly(lineup.seed, 0).slack())
}

test "when those that play on are evenly split, the lead's return says which kept time" {
  // The tempo falls, so the one that rushes is the nearer to the lead's old beat.
  (lead, rush) = each(("x...x...", 300), (band.caixa, 190))
  var avenue = staged(
    "SECTION surdo {lead}\nSECTION caixa x.xx.x..\nSECTION agogo x...x..x\nBREAK surdo 33 48",
    Pace { to: each(120.0, 116.0), first: 33.0, last: 48.0 },
  )
  avenue.play_through("surdo", _ => 0.0)
  avenue.play_through("caixa", at => -F64(rush) * ramp(at, 33.0, 48.0))
  avenue.play_through("agogo", _ => 0.0)
  avenue.call_tempo_in(60)
  avenue.expect_from(75, [("caixa", rush), ("agogo", 0)])
}

test "if the lead's return fits both sides of an even split, the one nearer its old beat kept time" {
  ahead = each(500, -500)
  var avenue = staged(
    "SECTION surdo x...x...\nSECTION caixa x.xx.x..\nSECTION agogo x...x..x\nBREAK surdo 33 56"
  )
  avenue.play_through("surdo", _ => 0.0)
  avenue.play_through("caixa", at => -F64(ahead) * ramp(at, 33.0, 56.0))
  avenue.play_through("agogo", _ => 0.0)
  avenue.expect_from(75, [("caixa", ahead), ("agogo", 0)])
}

test "a section that leaps in the lead's break isn't believed, though it alone could tell" {
  var avenue = staged("""
    SECTION surdo x...x...
    SECTION caixa x...x..x
    SECTION agogo xxxxxxxx
    SECTION tamborim x.x.x.x.
    BREAK surdo 33 56
    """)
  avenue.play_through("surdo", _ => 0.0)
  avenue.play_through("caixa", at => if at < 37.0 { 0.0 } else { 490.0 })
  for name in ["agogo", "tamborim"] { avenue.play_through(name, _ => 0.0) }

  avenue.expect_from(75, [("caixa", -490), ("agogo", 0), ("tamborim", 0)])
}

// ## A change of sound

// The section's strikes say that it goes evenly `from` one place `to` another in these bars.
fn Avenue.walk(edit self, name: Name, from: F64, to: F64, first: Int, last: Int) {
  (leaves, arrives) = (F64(@time_at(F64(first))), F64(@time_at(F64(last + 1))))
  for edit strike in @coming {
    if strike.section != name { continue }
    strike.position.x = from + (to - from) * ramp(F64(strike.time), leaves, arrives)
  }
}

test "a section that follows a DELAY just before the lead's break isn't blamed" {
  var avenue =
    staged("SECTION surdo x...x...\nSECTION caixa x...x..x\nTRUCK back\nBREAK surdo 41 44")
  avenue.report_at("back", 65.0)
  avenue.play_through("surdo", _ => 0.0)
  avenue.stand("caixa", 85.0)
  avenue.play_through("caixa", at => if at < 39.0 { 58.0 } else { 338.0 })
  avenue.say_in(38, "DELAY back 280")
  avenue.expect_from(75, [("caixa", 0)])
}

test "a section that walks in the lead's break isn't blamed, and nor is one that stands by" {
  var avenue = staged(
    "SECTION surdo xxxxxxxx\nSECTION caixa x...x..x\nSECTION agogo ....x...\nBREAK surdo 41 56",
    Pace { from: 140.0, to: 140.0 },
  )
  avenue.play_through("surdo", _ => 0.0)
  avenue.stand("caixa", 40.0)
  avenue.play_through("caixa", at => travel(0.0, 40.0 - 20.0 * ramp(at, 41.0, 57.0)))
  avenue.walk("caixa", 40.0, 20.0, 41, 56)
  avenue.stand("agogo", 20.0)
  avenue.play_through("agogo", _ => 58.0)
  avenue.expect_from(75, [("caixa", 0), ("agogo", 0)])
}

// What a section does. The first three stand by a truck whose delay changes.
type Conduct = stays | leaps | eases | unaffected | walks(is_away: Bool, is_by_ear: Bool)

type Soon = Int where -4 <= it <= 12  // bars after the lead goes out

test "whatever happens to their sound around the lead's break, those that keep time are in time" (
  lineup: Lineup,
  conducts: [Conduct?; 3],
  settings: (Setting, Setting),
  soon: Soon,
) {
  set_time_limit(120s)

  // README has the limits for an outage, a change of tempo and human timing.
  var avenue = Lineup { ..lineup, is_planned: true, quickening: 0, seed: none }.stage()
  var aheads = List<(Str, Int)>()
  avenue.say("TRUCK back\nDELAY back {settings.0}")
  avenue.report_at("back", -65.0)
  (late, jump) = (F64(58 + settings.0), F64(settings.1 - settings.0))
  last = 32 + lineup.absence
  bar = min(33 + soon, last)
  for index, name in followers {
    x = F64(lineup.others[index].1)
    avenue.stand(name, if conducts[index] is some(:stays | :leaps | :eases) { -85.0 } else { x })
    match conducts[index] else continue {
      :stays => avenue.play_through(name, _ => late)
      :leaps => avenue.play_through(name, at => if at < F64(bar) { late } else { late + jump })
      :eases => {
        arrives = F64(bar + 4) + jump.abs() / 20.0
        avenue.play_through(name, at => late + jump * ramp(at, F64(bar), arrives))
      }
      :unaffected => avenue.play_through(name, _ => travel(0.0, x))
      :walks(is_away, is_by_ear) => {
        to = if is_away { x + F64(20 + lineup.absence) } else { max(x - F64(lineup.absence), 0.0) }
        followed = if is_by_ear { to - x } else { 0.0 }
        avenue.play_through(name, at => travel(0.0, x + followed * ramp(at, 33.0, F64(last + 1))))
        avenue.walk(name, x, to, 33, last)
      }
    }

    aheads.push((name, 0))
  }

  avenue.say_in(bar - 1, "DELAY back {settings.1}")
  avenue.expect_from(80, aheads)
}

test "if both tempo and sound change while the lead is out, its return says who followed the sound" {
  (moved, has_break) = (each(0.0, 190.0), each(true, false))
  var avenue = staged("SECTION surdo {band.caixa}\nSECTION caixa x...x..x\nTRUCK back", Pace {
    to: each(117.0, 124.0),
    first: 33.0,
    last: 48.0,
  })

  if has_break { avenue.say("BREAK surdo 33 48") }
  avenue.report_at("back", 65.0)
  avenue.play_through("surdo", _ => 0.0)
  avenue.mute("surdo", 33, 48)
  avenue.stand("caixa", 85.0)
  avenue.play_through("caixa", at => 58.0 + moved * ramp(at, 35.0, 45.0))
  avenue.say_in(34, "DELAY back 190")
  avenue.call_tempo_in(60)
  avenue.expect_from(75, [("caixa", 0)])
  expect (avenue.lands("caixa", "back") - nearest(190.0 - moved)).abs() <= 3
}

test "a swung pattern that leaps by nearly a repeat while the lead is out is found on the sound" {
  seed = u8(each(0..8))
  var avenue =
    staged("SECTION surdo x...x..x\nSECTION caixa x.x.x.x.\nTRUCK back\nBREAK surdo 33 48")
  avenue.report_at("back", 65.0)
  avenue.play_through("surdo", _ => 0.0, humanly(seed, 0))
  avenue.stand("caixa", 85.0)
  avenue.play_through("caixa", at => if at < 35.9 { 58.0 } else { 265.0 }, humanly(seed, 1))
  avenue.say_in(35, "DELAY back 207")
  avenue.expect_from(65, [("caixa", 0)], slack: 20)
}
