test "many sensors share eight searches a second, and each gets one" {
  var turns = Turns.new(), granted = List<Int>()
  for time in 1000..6000 by 25 {
    for sensor in 0..40 {
      if turns.grant("s{sensor}", time) { granted.push(sensor) }
    }
  }

  expect granted == List.filled_by(40, sensor => sensor)
}

test "a sensor that fires all the time doesn't shut out one that strikes once a bar" {
  var turns = Turns.new(), quiet_turns = 0
  for time in 1000..11_000 {
    _ = turns.grant("noisy", time)
    if time % 857 == 0 and turns.grant("quiet", time) { quiet_turns += 1 }
  }

  expect quiet_turns >= 3
}
