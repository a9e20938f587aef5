# Notes
README.md explains the words that are used here, and its limits say where the program falls short of these rules.

## Rules that must always hold
1. Our steady swing is never reported as drift, whatever the tempo does.
2. A planned break, or a rest in the song's form, never counts as losing the beat, whatever the director sends afterwards.
3. Each strike matches at most one place in the pattern, however often the network delivers it, and even when a count is corrected or the pattern changes.
4. A suggested loudspeaker delay is never negative.
5. We aren't blamed for the time that sound takes to reach us, or for a change in it. Our rushing or dragging is reported, except where it looks just like playing in time:
   - anywhere between our old place and a new sound, even if we were drifting before
   - a quick drift just after a jump, if our pattern repeats within the bar and fits the new sound better
   - a drift that stays for eight bars at a whole number of such a pattern's repeats
   - a drift of over half a repeat that we come back from a break with, which may be read from a nearer repeat
   - a drift during a change of tempo, as far as our swing could have stretched that way
   - coming in with the lead, when most of the sections that could tell are wrong by the same amount.
6. Only the director changes the plan, and only our own sensors report strikes.
7. Sections that come back from a break together, and play in time with each other, aren't blamed. The lead is one of them, since all are judged against it.
8. No delay is suggested from a stale position without saying so.
9. A written change of pattern never gets us blamed, and never clears a drift that goes on.
10. The GOTO command never moves the parade's count of bars, or the bars of a BREAK. What's played afterwards may still correct the count.
11. PLAN, sent to a fresh server, brings it to the same bar of the song.
12. When most of us keep time through the lead's break, those who did aren't blamed for another section's drift, or for a change in anyone's sound.
13. Sending the GOTO that's in force again changes nothing.

## Finding the beat
- Swing may move a stroke by up to half a step, and two strokes by three quarters of a step from each other.
- A beat is found from four bars of one sensor's strikes, or two cycles of the pattern if that's longer. Its tempo has to be within 10% of the lead's, or while the lead has no beat, within 10% of the tempo last played or about 5% of the director's. It isn't taken while a tempo with more or fewer strokes to a cycle would fit with less swing and scatter.
- A section that plays a whole cycle some steps from where it's being followed is found afresh, even if most of its strokes still fit.
- A pattern that sounds the same a repeat later is taken to come in on the beat that it hears, or at the place that it kept if that fits better. A section that first comes in further from the sound than swing explains, and could be on the lead's own beat, is taken to be watching the conductor.
- Patterns count from bar 1, and go on counting through breaks. Whatever is played in a break is ignored, but the first stroke after it may come up to half a step early.
- After more than two bars of break, the beat is found afresh. So it is after a shorter break or a stumble, if the section then fits better at another step, going by its place and the drift that it had. When the lead is back from a short break, it and those that are back with it are found afresh if over one in 17 of a bar's strikes stray in their first cycle.
- UNBREAK takes effect at once. The bars of a break up to the one that the section is in stay excused until the next START, even if the BREAK was sent late.

## Verdicts
- A drift began in the bar where it passed 20 ms.
- A steady offset is feel, unless it's earlier than the lead plays, or later than the lead is heard, by more than swing explains. A shorter delay never excuses more playing before the lead. For a section that came in with the lead and well ahead of its sound, that allowance is its own swing.
- A new lead, or a new pattern or parts for the lead, has everyone's feel learned afresh.
- At another tempo, a section is in time anywhere from its feel as it was to the same share of a bar. That goes for its distance from the lead too, if swing could explain that and it's over 2 ms from the sound. Once it has sat in time and on its sound for ten bars, at a steady tempo that's 3% or more from the old, its feel is where it sat.
- When a pattern repeats within the bar, and `ahead` has stayed within 20 ms of the same whole number of repeats for nine readings in a row, the section is counted that many repeats over. A break only pauses those. `lands` and any later drift are measured from there, within 16 bars of its getting there. The lead isn't counted over.
- A reading of the lead's `gain` across a break is left out if it differs by over 20 ms from the last, since a late return isn't a change of tempo.

## Positions and trucks
- A suggested delay makes a truck's sound arrive with the lead's own. It doesn't try to make the whole parade strike at one instant.
- A position is the average of its last two seconds of reports, each counted once. It's stale when the time in the latest is over 10 seconds before the server's clock.
- A truck's line in DELAYS names the stale ones among that truck, the lead and the truck's followers. That goes for `no_listeners` too, but not for `no_position`.
- Sensors that are heard before the downbeat count toward the 4,096. One that's refused gives no position either.

## Jumps
- A jump is a change of over 20 ms in a section's `sound` from one bar to the next, whatever causes it. Changes within three bars count as one. A new lead is a jump too, so a section is in time where it was even if that's ahead of the new lead, and the feel that it had says whether it has moved.
- Once a section has sat on a new sound for 12 bars, it's measured from there alone. Within 20 ms counts as on the sound, or for a section that hasn't moved by more than that, within a third of the change.
- For 12 bars of playing beside the lead, a section is put at whichever of its old place and the new sound fits its strikes better, and on a tie the new sound. It may be found at either with the drift that it had. A later leap is only placed if it costs the section its beat.
- A leap takes 7 to 10 bars to place, or 4 more with a pattern of four bars. An ease of up to about 20 ms a bar is followed all the way, and a quicker one is placed once it has sat on the new sound for three bars. The section may be `finding` meanwhile.
- If the jump comes before a section's feel is learned, that's learned from the nearer of the old sound and the new, once the section stands still or 12 bars have passed.
- A jump may be the server hearing late of a sound. If a section's place is one that swing explains on the new sound, give or take whole repeats, its feel is learned again from there. If it never fitted the old sound, that's at once, and it's found afresh if whole repeats had put it out of time. If it did fit, the new feel has to be smaller and over 20 ms from the old, and the section has to stay put for the 12 bars or until the next jump. It's then in time by either feel, until it follows a sound by one of them.

## The lead's coming in
- At the start and after a break of any length, the lead is put at whichever of its repeats leaves the most other sections in time. On a tie it's the one that leaves the most within 20 ms, and then the nearest. The others and the count move with it. After a stumble or a leap with no break, it's just put at the nearest.
- A section with no feel yet votes as in time wherever sound and swing explain, so a count that's out by less than that at the start stands, and `lands` may be out by the lead's repeats. If the lead has more than one pattern, only half of what swing explains is allowed.
- A section votes if it's due within four bars of the lead, and could tell the places apart. So does one that played on through the lead's break, or was found again in it, unless it's already drifting, but never for another place over the nearest. One that's found across a change votes for the counts that its strikes fit.
- Those that vote get no verdict until they've all been heard, which is within 20 bars. A silent one is waited for until 11 bars after the lead came in, or up to 19 with long patterns. The lead's next break, a new lead or a new pattern for it ends the wait.
- If a change of pattern puts a section that was in time whole repeats out, the sections vote again among the places that tied. That's within a pass or so of the lead's coming in, or of any GOTO in that time. If the lead's own change shows it to be miscounted, everyone is found afresh.

## While the lead is out
- During the lead's break, or while its sensors are silent, bars are counted by the sections that are playing and weren't drifting. It's the beat that most of them are within 40 ms of, then within 20, and then the nearest to where the lead's own, or a TEMPO's, would have gone on. One that drifts meanwhile is named when the lead is back.
- A section whose sound has changed counts for its old place and for the new sound, and for the lead's own beat if that puts it between them. If it has moved by its first reading after the lead is back, and is within 20 ms of whole repeats from the new sound, it's found afresh.
- The lead is looked for at that beat, and at any other that has as many of them, or at least half. Another has to fit it better by 20 ms.
- While nobody plays, bars are counted at the tempo last played, or at a TEMPO sent since. When the lead is found at a tempo over 5% from that, every section is found afresh.

## The song's form
- A part counts from its first bar, is cut off after its last, and may have any number of steps that a pattern may. A SECTION pattern counts from the top of each pass. SECTION and START keep the parts.
- FORM, PART and UNPART take effect at once, and have a section found and judged afresh just if they change what it's due to play. A FORM that its only pattern comes round with doesn't.
- A PART that's both outside the form and overlapping is `bad_bars`. With `*`, it's refused for everyone if it's refused for one.
- A rest follows every rule of a planned break, but UNBREAK leaves it alone. When a section's rests are changed, the latest stays excused as far as it had gone. BREAK goes by the parade's bars, and overrides any part.
- A rule that depends on a pattern goes by the one that's due, and in a rest by the one that comes next.
- A section with one pattern has a swing for each of its steps, and one with more has a swing for each point of the bar. A new point's is averaged over its first four good bars, against the known points of those bars. If there are none, even after a rest, the section is taken to be where it was, with any drift that it had, provided that's within half a step.
- With more than one pattern, a beat is found from four bars that have a stroke, or more if few points come twice. A search crosses parts as short as one bar, and rests of one or two, but never a BREAK. Two rests that meet count as one.
- A section is only placed whole repeats from where it's expected if its changes plainly show that, and if it isn't just keeping to one pattern. It's looked for within half a cycle, or within two bars when the lead has just come in.
- A drift that an earlier pattern showed to be real isn't counted over in an even part while it stays within 10 ms of what it was at the change. So a section that snaps back by just that much there stays blamed until its next shaped part.

## GOTO
- It lasts until another GOTO, a START, or a FORM that changes the length or removes it. A new section follows it. Each section reaches it by its own beat, and one that has the beat and plays what's now due keeps its beat and its verdict.
- The bars before the parade's next keep the patterns and the rests that they had, even if it names one of them. So a section that was `lost` for a rest that only a late GOTO shows stays so until it's found.
- `pass` is 1 plus (`bar` − `form_bar`) ÷ the form's length, to the nearest, with a half going up, and never below 1.
- `next` stands for the bar that it means when it's sent, which is bar 1 before the downbeat. A GOTO with the same two bars as the one in force is accepted, even if the count has been put back so far that its bar is beyond the next.
- With neither a START nor a form, it's `not_started`.
- PLAN lists only the latest, right after its START, and even before it takes effect. If the count has been put back so far that its bar is beyond the next, PLAN gives the same GOTO for the next bar. A fresh server is at the same bar of the song from its next bar.
- What a section played out of the form isn't held against it, from the bar that the GOTO names, or from where it strayed if that's sooner. A search reads none of it. A beat that it still has lasts into the next bar. If it strayed for up to three bars, it goes on from the beat that it had before them, and the rest of their strikes count as `stray`, unless its beat has since been fitted to later bars alone.
- A section that has been found since the bar that a GOTO names, and is within a quarter of a bar of being whole bars out, is found afresh. If the count has slipped since that bar, the lead may be found at the count that it had, and everyone is then found afresh. `next` does neither.
- From a GOTO until the lead next breaks or comes in, nobody is found whole bars from where they're expected. So a section that leaps by a bar, or can tell that the GOTO is a bar out, is `finding` or `lost`. One that's found while the lead is lost doesn't move the count by over half a step.
