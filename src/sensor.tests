test "strikes are kept in order however they arrive, each once" (offsets: List<u8>) {
  var sensor = Sensor.new(), seen = Set<Int>()
  for offset in offsets.first_items(max_remembered) {
    expect sensor.admit(1000 + Int(offset)) == seen.add(1000 + Int(offset))
  }

  expect sensor.times == seen.keys().sorted()
}

test "a repeat is refused after it has been forgotten" {
  var sensor = Sensor.new()
  for time in 1..=1000 { expect sensor.admit(time) }

  for time in 1..=1000 { expect not sensor.admit(time) }

  expect sensor.times.size == max_remembered
}
