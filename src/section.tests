import ./band { Drummer, steady }
import ./grid { nearest }
import ./sensor { Sensor }

const planned = Expected { grid: Grid.through(1.0, F64(band.start), band.bar_ms), kind: :coasting }

// A section with one sensor, and its footing in the middle of each bar so far.
data Rehearsal { section: Section, sensor: Sensor = Sensor.new(), footings: List<Footing> = [] }

fn rehearse(drummer: Drummer) -> Rehearsal {
  Rehearsal { section: Section.new(drummer.score(), Breaks.new(), 1) }
}

fn Rehearsal.play(edit self, drummer: Drummer, bars: Int, late: F64 = 0.0) {
  for _ in 0..bars {
    bar = @footings.size + 1
    for played in drummer.play(bar, bar, at => steady(at) + late) {
      _ = @sensor.admit(played.time)
      if @section.follow(played.time) is none {
        _ = @section.search(played.time, @sensor.times, planned)
      }
    }

    has_beat = @section.beat_at(nearest(steady(F64(bar) + 0.9))) is not none
    @footings.push(@section.footing(bar, has_beat))
  }
}

const silence = Drummer { rhythm: "." }
const solo = Drummer { rhythm: "xx.xxx.xx.xx", jitter: 15.0 }

test "a section is found, and then lost once it stops or plays something else" {
  drummer = Drummer { rhythm: band.tamborim, swing: band.samba_swing, jitter: 6.0 }
  var rehearsal = rehearse(drummer)
  rehearsal.play(drummer, 10)
  expect rehearsal.footings[..3].all(footing => footing is :finding)
  expect rehearsal.footings[5..].all(footing => footing is :playing)

  rehearsal.play(each(silence, solo), 14)
  expect rehearsal.footings[14] is :finding and rehearsal.footings[23] is :lost

  rehearsal.play(drummer, 6)
  expect rehearsal.footings[29] is :playing
}

test "a planned break of any length is never a loss, whatever is played in it" {
  drummer = Drummer { rhythm: each(band.rhythms), swing: band.samba_swing, jitter: 4.0 }
  length = each(1, 2, 3, 8, 41)
  var rehearsal = rehearse(drummer)
  _ = rehearsal.section.add_break(BarRange { first: 15, last: 14 + length })
  rehearsal.play(drummer, 14)
  rehearsal.play(each(silence, solo), length)
  rehearsal.play(drummer, 20, late: each(0.0, 70.0))

  expect not rehearsal.footings.has(:lost)
  expect rehearsal.footings.count(footing => footing is :on_break) == length
  expect rehearsal.footings.last() == :playing
}

test "the beat is carried across a break of two bars" {
  drummer = Drummer { rhythm: each(band.surdo, band.caixa), jitter: 4.0 }
  var rehearsal = rehearse(drummer)
  _ = rehearsal.section.add_break(BarRange { first: 9, last: 10 })
  rehearsal.play(drummer, 8)
  rehearsal.play(silence, 2)
  rehearsal.play(drummer, 6)
  expect rehearsal.footings[10..].all(footing => footing is :playing)
}

test "strikes that have places aren't searched again" {
  drummer = Drummer { rhythm: band.caixa }
  var rehearsal = rehearse(drummer)
  rehearsal.play(drummer, 8)
  rehearsal.section.track = none
  rehearsal.play(drummer, 3)
  expect rehearsal.footings.last() == :finding
}
