// After the delay of a section's sound jumps, the section may stay where it was or move onto the
// new sound. Its Track can't tell which: an even pattern sounds the same a step later, so a leap of
// two steps less 19 ms looks like one of 19 ms. So for a while each strike is tried at both places.
// A place is a number of milliseconds after the lead.
import ./grid { Grid }
import ./search { tie }
import ./track { Track }

const watched_bars = 12
const min_landed_bars = 3   // It takes this many to tell a leap from passing by.
const max_still_change = 5  // in milliseconds a bar
const min_slip = 8.0        // how badly a bar fits a Track that can't keep up, beyond wobble

// How one bar's strikes fit one place.
data Fit { strikes: F64 = 0.0, errors: F64 = 0.0, distances: F64 = 0.0 }

fn Fit.add(edit self, error: F64) {
  @strikes += 1.0
  @errors += error
  @distances += error.abs()
}

fn Fit.lateness(self) -> F64 { @errors / @strikes }

fn Fit.misfit(self) -> F64 { @distances / @strikes }

fn Fit.distance_from(self, other: Fit) -> F64 {
  max((@lateness() - other.lateness()).abs(), (@misfit() - other.misfit()).abs())
}

data Bar { number: Int, stayed: Fit = Fit {}, followed: Fit = Fit {}, tracked: Fit = Fit {} }

// A Track is `:misplaced` if its section has leapt onto the new sound and left it somewhere else.
pub type Placing = trusted | doubted | misplaced

pub type Jump {
  pub readonly ahead: Int,  // how far the section had drifted before it
  pub readonly placing: Placing = :trusted,
  pub readonly stayed: Int? = none,  // none until the section has been read
  followed: Int = 0,
  latest: Int? = none,  // where it was last read
  bars: List<Bar> = [],
  bars_left: Int = watched_bars,
}

pub fn Jump.new(ahead: Int) -> Jump { Jump { ahead } }

// Positions are averaged, so one jump may arrive in parts, a bar or two apart.
pub fn Jump.is_recent(self) -> Bool { watched_bars - @bars_left < min_landed_bars }

pub fn Jump.is_over(self) -> Bool { @bars_left < 0 }

// Takes the two places from a reading. Only the first says where the section was.
pub fn Jump.set_places(edit self, lateness: Int, new_sound: Int) {
  @stayed = @stayed else lateness
  @followed = new_sound
  @latest = lateness
}

// Whether the section has stood still since it was last read.
pub fn Jump.is_still(self, lateness: Int) -> Bool {
  (lateness - (@latest else return false)).abs() <= max_still_change
}

// For when the section has been placed afresh.
pub fn Jump.forget_places(edit self) { self = Jump { ahead: @ahead, bars_left: @bars_left } }

// Whether a reading may come from a misplaced Track, and would blame the section.
pub fn Jump.doubts(self, lateness: Int) -> Bool {
  stayed = @stayed else return false
  @placing is not :trusted and not (min(stayed, @followed) <= lateness <= max(stayed, @followed))
}

pub fn Jump.try_strike(edit self, time: Int, track: Track, lead: Grid) {
  stayed = lead.later_by(@stayed else return)
  followed = lead.later_by(@followed)
  number = stayed.bar_at(time)
  if @bars.all(earlier => earlier.number < number) {
    @placing = if track.is_placed_at(followed, time) { :trusted } else { placing_after(@bars) }
    @bars.push(Bar { number })

    // The search that follows a leap has the last word.
    @bars_left = if @placing is :misplaced { 0 } else { @bars_left - 1 }
  }

  edit bar = @bars[@bars.size - 1]
  bar.stayed.add(track.error_at(stayed, time))
  bar.followed.add(track.error_at(followed, time))
  bar.tracked.add(track.error_at(track.grid, time))
}

// A section that eases over, or rushes, also passes places that sound like the new one, and there
// its Track is right. One that has leapt was in its old place until then, and has been level since.
fn placing_after(bars: [Bar]) -> Placing {
  latest = bars.last() else return :trusted
  if has_slipped_over(bars) { return :misplaced }
  for at in 0..bars.size {
    // The bar between these is left out, since the leap may have come in the middle of it.
    earlier = bars[..max(at - 1, 0)]
    landed = bars[at..]
    wobble = mean(landed, bar => min(bar.followed.misfit(), bar.tracked.misfit()))
    margin = latest.stayed.misfit() / 5.0 + 1.5 * wobble + tie
    if fit_new_sound(landed)
        and earlier.all(bar => bar.stayed.lateness().abs() <= margin)
        and landed.all(bar => bar.followed.distance_from(latest.followed) <= margin) {
      // Wobble can make a slope look level, so loose playing is given up to two bars more.
      is_sure = F64(landed.size - min_landed_bars) >= (wobble / 2.0).floor().clamp(0.0, 2.0)
      return if is_sure { :misplaced } else { :doubted }
    }
  }

  :trusted
}

// An ease that's too quick for a Track to follow may leave it whole steps out. The section is then
// right on the new sound, after bars that fitted its Track far worse than it plays.
fn has_slipped_over(bars: [Bar]) -> Bool {
  if bars.size <= min_landed_bars { return false }
  landed = bars.last_items(min_landed_bars)
  wobble = mean(landed, bar => bar.followed.misfit() - bar.followed.lateness().abs())
  fit_new_sound(landed)
    and landed.all(bar => bar.followed.lateness().abs() <= 1.5 * wobble + tie)
    and bars.any(bar => bar.tracked.misfit() > 2.0 * wobble + min_slip)
}

// A section may land a little off the sound, but its swing has to fit there as it fits its Track.
fn fit_new_sound(bars: [Bar]) -> Bool {
  misfit = mean(bars, bar => bar.followed.misfit())
  off = mean(bars, bar => bar.followed.lateness().abs())
  misfit <= mean(bars, bar => bar.stayed.misfit()) + tie
    and misfit - off <= mean(bars, bar => bar.tracked.misfit()) + tie
}

fn mean(bars: [Bar], figure: fn(Bar) -> F64) -> F64 { bars.sum(figure) / F64(bars.size) }
