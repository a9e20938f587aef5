fn at(x: Int, y: Int = 0) -> Position { Position { x: F64(x), y: F64(y) } }

fn truck_at(x: Int, delay: Delay = 0) -> Source { Source { name: "truck", position: at(x), delay } }

fn avenue(trucks: [Source], air: Celsius = 20.0) -> Soundscape {
  Soundscape { air, lead: Source { name: "lead", position: at(0), delay: 0 }, trucks }
}

test "sound goes 343 meters a second at 20 degrees, and faster in the heat" {
  expect avenue([]).travel(at(0), at(343)) == 999
  expect avenue([]).travel(at(10, 10), at(-50, 90)) == 291
  expect avenue([], air: 35.0).travel(at(0), at(100)) == 284
}

test "a listener follows the nearest source, and the lead if there's a tie" {
  sound = avenue([truck_at(100, delay: 50)])
  expect sound.cue(at(50)).name == "lead"
  expect sound.cue(at(51)).name == "truck"
  expect sound.arrival(sound.cue(at(110)), at(110)) == 79
}

test "a truck waits for the lead's sound to pass it" {
  expect avenue([]).advise(truck_at(100), [at(110), at(150)])
    == Advice { delay: 291, echo_now: 291, echo_then: 0 }
}

test "listeners on both sides of a truck share what echo is left" {
  expect avenue([]).advise(truck_at(100, delay: 291), [at(80), at(150)])
    == Advice { delay: 233, echo_now: 116, echo_then: 58 }
}

test "a truck that's further away than the lead gets no delay" {
  expect avenue([]).advise(truck_at(100), [at(10)])?.delay == 0
}
