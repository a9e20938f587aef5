// Sets each section's finished bars beside the lead's, and keeps track of where a rush began.
part of parade

const tempo_bars = 4    // The lead's tempo is measured over this many bars.
const verdict_bars = 6  // how long a verdict stands without a new reading

// The section that began the present rush. It keeps that name even if the others catch up with it.
pub data Origin { section: Name, spot: Spot }

// Takes a reading of each of a section's new bars that has something to be compared with.
fn Parade.judge(edit self, run: Run, name: Name, time: Int) {
  section = @sections.at(name)
  unread = section.downbeats.filter(
    each => each.bar > section.judge.read_through and not @awaits_count(name, each.bar)
  )
  position = section.locator.position() else panic("a section that has played has a position")
  for downbeat in unread {
    if not @sections.at(name).downbeats.has(downbeat) { break }  // It was dropped or recounted.
    spot = Spot { bar: downbeat.bar, time: downbeat.time, position }
    if @lead == name { @judge_tempo(run, name, spot) } else { @judge_lateness(run, name, spot) }
  }

  if not unread.is_empty() { @update_origin(run.pulse.bar_at(time)) }
}

fn Parade.judge_tempo(edit self, run: Run, name: Name, spot: Spot) {
  @sections.at_to_edit(name).notice_delay(0)  // It follows its own sound, until there's a new lead.
  earlier = @sections.at(name).downbeat_of(spot.bar - tempo_bars) else return
  if earlier < run.tempo_since { return }
  planned = grid.nearest(F64(tempo_bars) * grid.bar_length_at(run.tempo))
  gain = planned - (spot.time - earlier)

  // A break that's held a little long, or cut short, isn't a change of tempo. It may blur the
  // first downbeat after it too.
  edit section = @sections.at_to_edit(name)
  is_across_break = section.breaks.bars_without_break(0, spot.bar) <= tempo_bars + 1
  if is_across_break and (gain - (section.judge.trend?.ahead else 0)).abs() > drift.slight {
    return
  }

  section.take_gain(gain, spot)
}

fn Parade.judge_lateness(edit self, run: Run, name: Name, spot: Spot) {
  lead = @lead_section()
  played = lead.downbeat_of(spot.bar) else return
  delay = @sound_delay(name) else panic("sections that have played have positions")
  max_feel = @sections.at(name).max_feel(lead, run.pulse, spot.bar)
  beat = lead.beat_at(spot.time) else run.pulse
  reference = Reference { delay, max_feel, pulse: run.pulse, beat }

  // Swing is taken out first. What a new tempo has done to it comes before that of new points,
  // which is taken to be whatever is left.
  shift = @sections.at(name).stretched(spot.time - played, delay, max_feel, beat)
  unswung = spot.time - played - shift
  lateness = unswung - @anchor_beats(run, name, spot.bar, unswung, delay)
  @sections.at_to_edit(name).take_reading(lateness, shift, spot, reference)
}

// The crew may record a delay and at once set another, so that no reading sees the one `before`.
fn Parade.weigh_new_delay(edit self, name: Name, before: Int) {
  run = @run else return
  after = @sound_delay(name) else panic("it had a sound before")
  if after == before { return }
  bar = @sections.at(name).last_good_bar
  max_feel = @sections.at(name).max_feel(@lead_section(), run.pulse, bar)
  for delay in [before, after] {
    @sections.at_to_edit(name).weigh_feel(delay, max_feel, run.pulse, bar)
  }
}

// When a section or the lead is found on points that it hasn't struck before, its swing there is
// taken to be whatever leaves the section where it was. Returns how much `lateness` that takes
// away.
fn Parade.anchor_beats(
  edit self,
  run: Run,
  name: Name,
  bar: Int,
  lateness: Int,
  delay: Int,
) -> Int {
  lead = @lead else panic("a parade with sections has a lead")
  adrift = [name, lead].filter(each => @sections.at(each).is_adrift_in(bar))
  first = adrift.first() else return 0
  most = grid.nearest(@sections.at(first).pattern_at(bar).max_swing() * run.pulse.bar_length)
  swing = @sections.at(name).unexplained(lateness, delay, most)
  @sections.at_to_edit(first).anchor(if first == name { -swing } else { swing })
  if adrift.size > 1 { @sections.at_to_edit(lead).anchor(0) }
  swing
}

// A section's trend, unless it's too old to say anything about `bar`.
pub fn Parade.trend(self, name: Name, bar: Int) -> Trend? {
  section = @sections.at(name)
  trend = try section.judge.trend

  // A section that's bars behind played that bar when the parade was further on.
  played_in = max(trend.bar, (try @run).pulse.bar_at(try section.downbeat_of(trend.bar)))

  // Patterns with silent bars are read later, and less often.
  silent = section.score.silent_bars(bar) + @lead_section().score.silent_bars(bar)
  if bar - played_in <= verdict_bars + 2 * silent { trend } else { none }
}

fn Parade.update_origin(edit self, bar: Int) {
  var rushing = @sections.keys().filter_map(name => {
    trend = try @trend(name, bar)
    if trend.verdict is not :rushing { return none }
    Origin { section: name, spot: trend.onset else panic("a drift has an onset") }
  })

  if not rushing.is_empty() and @origin is some(earlier) { rushing.insert(0, earlier) }
  @origin = rushing.min_by(each => each.spot.bar)
}

// Call it while the old lead is still the lead.
fn Parade.judge_afresh(edit self, new_lead: Name, now: Int) {
  @decide_count()
  @decided = none
  run = @run else return
  delay = @sections.at(new_lead).followed_delay() else @sound_delay(new_lead) else 0
  place = @sections.at(new_lead).kept() else delay
  @origin = none
  for name in @sections.keys() {
    max_feel = @sections.at(name).max_feel(@sections.at(new_lead), run.pulse, run.pulse.bar_at(now))
    @sections.at_to_edit(name).judge_afresh(place, delay, max_feel)
  }
}
