// While the lead is out, the sections that play on say where its beat would be. One may be drifting
// with no verdict to show it, so the parade goes by what most of them say.
import ./drift { slight, tolerance }
import ./grid { Grid }

// A section that plays to this `beat`. If it's in time, it's so many milliseconds after the lead as
// it has `kept`, or as put it `on_sound`, or it's easing from one to the other. If it has leapt
// there, it may still be tracked whole repeats away, which is `after_leap`.
pub data Carrier { beat: Grid, kept: Int, on_sound: Int, after_leap: Int }

// A beat for the lead, which is `late` milliseconds after its own last one would have been.
data Guess { beat: Grid, late: F64 }

fn Carrier.guess(self, lateness: Int, last_beat: Grid, position: F64) -> Guess {
  beat = @beat.later_by(-lateness)
  Guess { beat, late: beat.time_at(position) - last_beat.time_at(position) }
}

fn Carrier.guesses(self, last_beat: Grid, position: F64) -> List<Guess> {
  if_kept = @guess(@kept, last_beat, position)
  if_followed = @guess(@on_sound, last_beat, position)
  var guesses: List<Guess> = [if_kept, if_followed, @guess(@after_leap, last_beat, position)]

  // It may be easing from one to the other. That sounds just like a change of tempo, so it's only
  // allowed for if the tempo has held, which puts the lead's last beat between the two.
  if min(if_kept.late, if_followed.late) < 0.0 < max(if_kept.late, if_followed.late) {
    guesses.push(Guess { beat: last_beat, late: 0.0 })
  }

  guesses
}

fn Guess.is_near(self, other: Guess, margin: Int) -> Bool {
  (other.late - @late).abs() <= F64(margin)
}

// Where the lead's beat may be, as of a `position`. The first has the most carriers behind it, and
// on a tie is the nearest to the lead's `last_beat`. Any other has as many, or at least half.
pub fn likely_beats(carriers: [Carrier], last_beat: Grid, position: F64) -> List<Grid> {
  all = carriers.map(carrier => carrier.guesses(last_beat, position))
  ranked = all
    .flat_map(own => own)
    .map(guess => (guess, backers(all, guess, tolerance), backers(all, guess, slight)))
    .sorted_by(((guess, in_time, steady)) => (-in_time, -steady, guess.late.abs()))
  var likely = List<Guess>()
  for (guess, in_time, _) in ranked {
    if in_time < ranked[0].1 and 2 * in_time < carriers.size { break }
    if not likely.any(other => other.is_near(guess, slight)) { likely.push(guess) }
  }

  likely.map(guess => guess.beat)
}

fn backers(all: [List<Guess>], guess: Guess, margin: Int) -> Int {
  all.count(own => own.any(other => other.is_near(guess, margin)))
}
