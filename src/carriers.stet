// While the lead is out, the sections that play on say where its beat would be. One may be drifting
// with no verdict to show it, so the parade goes by what most of them say.
import ./drift { slight, tolerance }
import ./grid { Grid }

// A section that plays to this `beat`, and has `kept` so many milliseconds after the lead.
pub data Carrier { beat: Grid, kept: Int }

// A beat for the lead, which is `late` milliseconds after its own last one would have been.
data Guess { beat: Grid, late: F64 }

fn Carrier.guess(self, last_beat: Grid, position: F64) -> Guess {
  beat = @beat.later_by(-@kept)
  Guess { beat, late: beat.time_at(position) - last_beat.time_at(position) }
}

fn Guess.is_near(self, other: Guess, margin: Int) -> Bool {
  (other.late - @late).abs() <= F64(margin)
}

// Where the lead's beat may be, as of a `position`. The first has the most carriers behind it, and
// on a tie is the nearest to the lead's `last_beat`. Any other has as many, or at least half.
pub fn likely_beats(carriers: [Carrier], last_beat: Grid, position: F64) -> List<Grid> {
  all = carriers.map(carrier => carrier.guess(last_beat, position))
  ranked = all
    .map(guess => (guess, backers(all, guess, tolerance), backers(all, guess, slight)))
    .sorted_by(((guess, in_time, steady)) => (-in_time, -steady, guess.late.abs()))
  var likely = List<Guess>()
  for (guess, in_time, _) in ranked {
    if in_time < ranked[0].1 and 2 * in_time < carriers.size { break }
    if not likely.any(other => other.is_near(guess, slight)) { likely.push(guess) }
  }

  likely.map(guess => guess.beat)
}

fn backers(all: [Guess], guess: Guess, margin: Int) -> Int {
  all.count(other => other.is_near(guess, margin))
}
