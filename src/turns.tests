test "many sensors share eight searches a second, and each gets one" {
  var turns = Turns.new(), granted = List<Int>()
  for time in 1000..6000 by 25 {
    for sensor in 0..40 {
      if turns.grant("s{sensor}", time) { granted.push(sensor) }
    }
  }

  expect granted == List.filled_by(40, sensor => sensor)
}

test "a sensor that fires all the time doesn't shut out one that strikes once a bar" {
  var turns = Turns.new(), quiet_turns = 0
  for time in 1000..11_000 {
    _ = turns.grant("noisy", time)
    if time % 857 == 0 and turns.grant("quiet", time) { quiet_turns += 1 }
  }

  expect quiet_turns >= 3
}

type Gap = Int where 30 <= it <= 4000
type Wobble = Int where 0 <= it <= 20
type Latency = Int where 0 <= it <= 1000

test "whatever the gap between strokes, and whoever reports first, every sensor keeps getting turns" (
  gap: Gap,
  sensors: [(Wobble, Latency); 4],
) {
  var arrivals = List<(Int, Int, Int)>()
  for struck in 10_000..70_000 by gap {
    for sensor, (wobble, latency) in sensors {
      arrivals.push((struck + latency, sensor, struck + wobble))
    }
  }

  var turns = Turns.new(), granted = List<Int>(), latest = 0
  for (_, sensor, time) in arrivals.sorted() {
    if not turns.grant("s{sensor}", time) { continue }
    expect time >= latest + 125
    latest = time
    granted.push(sensor)
  }

  for sensor in 0..4 { expect granted.count(each => each == sensor) >= 3 }
}
