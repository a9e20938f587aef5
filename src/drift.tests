import random

// Reads one bar for each pair of a lateness and a delay.
fn judged(readings: [(Int, Int)]) -> List<Trend> {
  var judge = Judge.new(), trends = List<Trend>()
  for at, (lateness, delay) in readings {
    judge.compare(lateness, delay, 100, Spot {
      bar: at + 1,
      time: 0,
      position: Position { x: 0.0, y: 0.0 },
    })

    if judge.trend is some(trend) { trends.push(trend) }
  }

  trends
}

fn verdicts(readings: [(Int, Int)]) -> List<Verdict> {
  var all = judged(readings).map(trend => trend.verdict)
  all.dedup()
  all
}

const settled: List<(Int, Int)> = [(300, 300), (300, 300), (300, 300)]

test "a section that's still behind the lead can be rushing, from where it first slipped" {
  trends = judged(settled + [(290, 300), (275, 300), (255, 300), (270, 300), (285, 300)])
  expect trends.map(trend => trend.verdict) == [:in_time, :in_time, :rushing, :rushing, :in_time]
  expect trends.map(trend => trend.onset?.bar) == [none, 5, 5, 5, none]
}

test "swinging from rushing to dragging begins a new drift" {
  trends = judged(settled + [(250, 300), (330, 300), (350, 300)])
  expect trends.map(trend => trend.verdict) == [:rushing, :in_time, :dragging]
  expect trends[2].onset?.bar == 5
}

test "a section may take its time to follow a new delay, but can't then go back" {
  followed = settled + [(300, 500), (380, 500), (470, 500), (500, 500)]
  expect verdicts(followed) == [:in_time]
  expect verdicts(followed + [(430, 500)]) == [:in_time, :rushing]
}

type Delay = Int where 0 <= it <= 600
type Offset = Int where -100 <= it <= 100
type Bars = Int where 1 <= it <= 10

test "after 12 bars on the sound, it makes no difference what the delay was before" (
  delays: [(Delay, Bars); 3],
  feel: Offset,
  then_ahead: [Offset; 4],
) {
  // It takes some bars to ease over to each new delay.
  var (delay, _) = delays[0]
  var readings = List.filled(3, (feel + delay, delay))
  for (next, bars) in delays[1..] {
    for bar in 1..=bars {
      readings.push((feel + delay + (next - delay) * bar / bars, next))
    }

    delay = next
  }

  sitting = List.filled(12, (feel + delay, delay))
  playing = then_ahead.map(ahead => (feel + delay - ahead, delay))
  expect judged(readings + sitting + playing)
      .last_items(4)
      .map(trend => (trend.verdict, trend.ahead))
    == judged(sitting + playing).last_items(4).map(trend => (trend.verdict, trend.ahead))
}

type Wobble = Int where -16 <= it <= 16

test "a section that keeps its place is in time, however long it wobbles toward the new sound" (
  change: Offset,
  wobbles: [(Wobble, Bars); 8],
) {
  readings =
    wobbles.flat_map(((wobble, bars)) => List.filled(2 * bars, (300 + wobble, 300 + change)))
  expect verdicts(settled + readings) == [:in_time]
}

test "a section that watches the conductor is in time through an hour of wobble" {
  var rng = random.new(1)
  readings = List.filled_by(4000, bar => (rng.between(-18, 18), 100 + bar / 20))
  expect verdicts(readings) == [:in_time]
}

test "coming in far ahead of the lead isn't taken for swing" {
  expect verdicts(List.filled(6, (-200, 300))) == [:rushing]
}
