import random
import ./band { Drummer, steady }

const planned = Expected { grid: Grid.through(1.0, F64(band.start), band.bar_ms), kind: :coasting }

// Searches after each strike, as the server does, and returns the first beat that's found.
fn first_found(pattern: Pattern, times: [Int]) -> Track? {
  for count in 1..=times.size {
    if find_beat(Frozen.of(Score.plain(pattern)), times[..count], planned) is some(found) {
      return found
    }
  }

  none
}

fn Drummer.times(self, bars: Int, time_at: fn(F64) -> F64) -> List<Int> {
  @play(1, bars, time_at).map(played => played.time)
}

test "the beat is found at once, at a tempo that's 7% out, whatever the swing" {
  swing = each([0.0], band.samba_swing, [0.0, 0.33], [0.3, -0.3])
  drummer = Drummer { rhythm: each(band.rhythms), swing }
  pace = each(0.93, 1.0, 1.07)
  times = drummer.times(bars_needed(drummer.pattern()) + 1, at => steady(1.0 + (at - 1.0) / pace))
  found = first_found(drummer.pattern(), times) else panic("no beat was found")
  expect (found.grid.tempo() - 140.0 * pace).abs() < 0.1
  expect (found.grid.position_at(band.start) - 1.0).abs() < drummer.pattern().max_swing()
}

test "the beat is found through human timing and lost datagrams" {
  rhythm = each(band.rhythms)
  drummer = Drummer { rhythm, swing: band.samba_swing, jitter: 6.0, loss: 0.05, seed: each(0..20) }
  found = first_found(drummer.pattern(), drummer.times(16, steady)) else panic("no beat was found")
  expect (found.grid.tempo() - 140.0).abs() < 1.5
  expect (found.grid.position_at(band.start) - 1.0).abs() < drummer.pattern().max_swing()
}

test "a pattern with a shape of its own is placed right when it's far from where it's expected" {
  drummer = Drummer { rhythm: each(band.surdo, band.tamborim) }
  late = each(-350, 350)
  times = drummer.times(6, at => steady(at) + F64(late))
  found = first_found(drummer.pattern(), times) else panic("no beat was found")
  expect (found.grid.time_at(1.0) - F64(band.start + late)).abs() < 2.0
}

test "an even pattern is placed by where a live beat is now, though its tempo reads a little off" {
  drummer = Drummer { rhythm: band.caixa }
  live = Expected { grid: Grid.through(5.0, steady(5.0), band.bar_ms * 1.02), kind: :live }
  found = find_beat(drummer.score(), drummer.times(5, steady)[..33], live) else panic("no beat")
  expect (found.grid.time_at(5.0) - steady(5.0)).abs() < 2.0
}

test "no beat is found in noise" {
  pattern = Drummer { rhythm: each(band.caixa, band.tamborim) }.pattern()
  var rng = random.new(each(0..10))
  count = 20 * pattern.strokes_per_cycle() / pattern.bars
  times = List.filled_by(count, _ => band.start + rng.below(nearest(20.0 * band.bar_ms))).sorted()
  expect first_found(pattern, times) is none
}

test "no beat is found in another section's rhythm" {
  times = Drummer { rhythm: each(band.caixa, band.surdo, "x.x.x.x.") }.times(12, steady)
  expect first_found(Drummer { rhythm: band.tamborim }.pattern(), times) is none
}

test "a loosely played pattern isn't placed at a part of itself that sounds nearly the same" {
  rhythm = "x.xxx.xxx.xxx.xx|x.xxx.xxx.xxx.xx|x.xxx.xxx.xxx.xx|x.x.x.x.x.x.x.x."
  drummer = Drummer {
    rhythm,
    swing: band.samba_swing,
    jitter: 12.0,
    loss: 0.05,
    seed: each(77..83),
  }

  times = drummer.times(20, steady)
  if first_found(drummer.pattern(), times) is some(found) {
    expect (found.grid.position_at(nearest(steady(10.0))) - 10.0).abs() < 0.05
  }
}

// Searches after each strike, since any of them may be the one that gets a turn. Returns how many
// searches found the beat.
fn expect_true_tempos(drummer: Drummer) -> Int {
  times = drummer.times(14, steady)
  var finds = 0
  for count in 1..=times.size {
    found = find_beat(drummer.score(), times[..count], planned) else continue
    expect (found.grid.tempo() - 140.0).abs() < 2.0
    finds += 1
  }

  finds
}

test "lost datagrams don't make eleven even strokes pass for ten, or fifteen for sixteen" {
  drummer = each(
    Drummer { rhythm: "xxxxxxxxxx", loss: 0.05, seed: 3 },
    Drummer { rhythm: "xxxxxxxxxx", jitter: 6.0, loss: 0.03, seed: 12 },
    Drummer { rhythm: "xxxxxxxxxx", jitter: 8.0, loss: 0.1, seed: 264 },
    Drummer { rhythm: "xxxxxxxxxxx.", jitter: 6.0, loss: 0.03, seed: 25 },
    Drummer { rhythm: "xxxxxxxxxxxxxxxx", jitter: 6.0, loss: 0.03, seed: 49 },
    Drummer { rhythm: "xxxxxxxx|xxxxxxxx", loss: 0.05, seed: 240 },
    Drummer { rhythm: "xxxxxxxxxx|xxxxxxxxxx", jitter: 5.0, loss: 0.04, seed: 12 },
    Drummer { rhythm: "xxxxxxxx|xxxxxxxx", jitter: 8.0, loss: 0.1, seed: 141 },
    Drummer { rhythm: "xxxxxxxxxxx|xxxxxxxxxxx", jitter: 8.0, loss: 0.09, seed: 18840 },
    Drummer { rhythm: "xxxxxxxxxxxxxx", jitter: 8.0, loss: 0.03, seed: 29733 },
    Drummer { rhythm: "xxxxxxxxxxxxxx", jitter: 7.0, loss: 0.1, seed: 29178 },
  )
  expect expect_true_tempos(drummer) > 0
}

type Steps = Int where 1 <= it <= 16
type Bars = Int where 1 <= it <= 2
type Jitter = Int where 0 <= it <= 8
type Percent = Int where 0 <= it <= 10

test "an even pattern is only ever found at its own tempo" (
  steps: Steps,
  bars: Bars,
  jitter: Jitter,
  loss: Percent,
  seed: u16,
) {
  set_time_limit(120s)
  rhythm = List.filled(bars, "x".repeat(steps)).join("|")
  _ = expect_true_tempos(Drummer {
    rhythm,
    jitter: F64(jitter),
    loss: F64(loss) / 100.0,
    seed: Int(seed),
  })
}
