# Notes

## Open questions about the spec
None.

## Rules that must always hold
1. Our steady swing is never reported as drift, whatever the tempo does.
2. A planned break, or a rest in the song's form, never counts as losing the beat, whatever the director sends afterwards.
3. Each strike matches at most one place in the pattern, however often the network delivers it, and even when a count is corrected or the pattern changes.
4. A suggested loudspeaker delay is never negative.
5. We aren't blamed for the time that sound takes to reach us, or for a change in it. Our rushing or dragging is reported, except where it looks just like playing in time:
   - anywhere between our old place and a new sound, even if we were drifting before
   - a quick drift just after a jump, if our pattern repeats within the bar and fits the new sound better
   - a drift that rests for eight bars at a whole number of such a pattern's repeats
   - a drift of over half a repeat that we come back from a break with, which may be read from a nearer repeat
   - a drift during a change of tempo, as far as our swing could have stretched that way
   - coming in with the lead, when most of the sections that could tell are wrong by the same amount.
6. Only the director changes the plan, and only our own sensors report strikes.
7. Sections that come back from a break together, and play in time with each other, aren't blamed. The lead is one of them, since all are judged against it.
8. No delay is suggested from a stale position without saying so.
9. A written change of pattern never gets us blamed, and never clears a drift that goes on.
10. The GOTO command never moves the parade's count of bars, or the bars of a BREAK. What's played afterwards may still correct the count.
11. PLAN, sent to a fresh server, brings it to the same bar of the song.
12. When most of us keep time through the lead's break, those who did aren't blamed for another section's drift, or for a change in anyone's sound.
13. Sending the GOTO that's in force again changes nothing.

## Other rules
- The director picks a lead section, whose sound the trucks carry. The others are judged against the lead, and the lead against the director's tempo.
- A suggested delay makes a truck's sound arrive with the lead's own, which removes the echo. It doesn't try to make the whole parade strike at one instant.
- Nothing survives a restart. The director sends the plan again.
- A section rushes or drags once it's over 40 ms out, and until it's back within 20 ms. Its drift began in the bar where it passed 20 ms. Verdicts run two or three bars behind the playing. A section that's over 12 bars from the lead may get none.
- A section follows the nearest of the lead and the trucks. Its position is the average of its last two seconds of reports, each counted once. If they stop, it stays where it was, and is stale after 10 seconds. Only DELAYS says so.
- A truck's line doesn't name another truck that's stale, though where that one was last seen decides which sections follow each. Its own line is marked.
- Its first three bars beside the lead set its feel, so a steady offset isn't drift, unless it's earlier than the lead plays or later than it's heard by more than swing explains. Sending its SECTION again learns the feel afresh. A new lead, or a new pattern for the lead, does that for everyone.
- At another tempo, a section is in time anywhere from its feel as it was to the same share of a bar. That goes for its distance from the lead too, if swing could explain that and it's over 2 ms from the sound. Once it has sat in time and on its sound for ten bars, at a steady tempo that's 3% or more from the old, its feel is where it sat.
- A new lead counts as a jump, so a section is in time on its sound and where it was, even if that's ahead of the new lead. The feel that it had says which of the two it's on.
- When the sound's delay changes, a section may follow it or keep its place, and is in time anywhere between the two, even if it was drifting before. Once it has sat on the new sound for 12 bars, it's measured from there alone. Within 20 ms counts as on the sound, or for a section that hasn't moved by more than that, within a third of the change.
- A jump may be the server hearing late of a sound. If a section's place is then one that swing explains on the new sound, give or take whole repeats of its pattern, its feel is learned again from there. That's at once if it never fitted the old sound, and it's found afresh if whole repeats had put it out of time.
- If it did fit, the new feel has to be smaller and over 20 ms from the old, and the section has to stay put for the jump's 12 bars, or until the next jump. It's then in time by either feel, until it follows a sound by one of them.
- A shorter delay never excuses playing before the lead by more than swing explains. For a section that came in with the lead and well ahead of its sound, that's its own swing.
- A jump is a change of over 20 ms in a section's `sound` from one bar to the next, and changes within three bars count as one jump. For 12 bars of playing beside the lead, a section that leaps and then stays level is moved to the place that fits better. That takes 7 to 10 bars from the leap, or 4 more with a pattern of four bars. So is one that has eased over too fast to be followed, once it has sat on the new sound for three bars. A later leap is only placed if it costs the section its beat.
- A quick drift just after a jump is taken for a move onto the new sound if it fits better there. That goes for any pattern that repeats within the bar.
- A section that was drifting when the delay jumped may also be found with that drift, at either place.
- If the delay jumps before a section's feel is learned, as it may with a new lead, the feel is learned from the nearer of the old sound and the new, once the section stands still or 12 bars have passed.
- No more than 12 of a section's bars are left unread between verdicts, even if its place is still in doubt.
- When a section's pattern repeats within the bar, and its `ahead` has stayed within 20 ms of the same whole number of repeats for eight bars, it's counted that many repeats over. Eight bars are nine readings in a row, so a break only pauses them. A pattern that repeats just once a bar isn't counted over, and nor is the lead, which has no `ahead`.
- `began` names the section whose rush started first, for as long as anyone is rushing.
- Swing may move a stroke by up to half a step, and two strokes by three quarters of a step from each other. Write heavier swing with fewer steps to the bar.
- A beat is found from four bars of one sensor's strikes, or two cycles if that's longer. Its tempo has to be within 10% of the lead's. While the lead has no beat, it has to be within 10% of the tempo last played, or about 5% of the director's. It isn't taken while a tempo with more or fewer strokes to a cycle would fit with less swing and scatter.
- A section that plays a whole cycle of its pattern some steps from where it's being followed has its beat found afresh, even if most of its strokes still fit.
- Patterns count from bar 1, and go on counting through breaks. Whatever is played in a break is ignored, but the first stroke after it may come up to half a step early. After more than two bars of break, the beat is found afresh. So it is after a shorter break or a stumble, if the section then fits better at another step, going by its place and the drift that it had.
- When the lead comes in, at the start or after a break of any length, it's put at whichever of its repeats leaves the most other sections in time. On a tie it's the one that leaves the most within 20 ms, and then the nearest. A section that has no feel yet is in time wherever sound and swing explain. The others, and the parade's count of bars, move with the lead. A stumble isn't a break, so the lead is then put at the nearest place.
- The others only correct the lead when it comes in, or when a change in the form shows what none of them could tell then. If a parade with an even lead leaps as one with no break, the shaped sections are blamed until they next come back from a break with it.
- At the start, a count that's out by less than sound and swing explain isn't corrected. Nobody is blamed, but `lands` may be a step out.
- A section comes in with the lead if it's due within four bars of it. One that played on through the lead's break, or was found again in it, counts too unless it's already drifting, but never for another place over the nearest. Those that could tell the places apart get no verdict until they've all been heard. A silent one is waited for until 11 bars after the lead came in, or up to 19 with long patterns. The lead's next break, a new lead or a new pattern for it ends the wait.
- When the lead is back from a short break, it and those that are back with it are found afresh if over one in 17 of a bar's strikes stray in their first cycle. A reading of the lead's `gain` across a break is left out if it differs by over 20 ms from the last, since a late return isn't a change of tempo.
- While the lead is out, bars are counted by the sections that are playing and weren't drifting. It's the beat that most of them are within 40 ms of, then within 20, and then the nearest to where the lead's own would have gone on. A TEMPO takes the place of the lead's own.
- A section whose sound has changed counts there for its old place and for the new sound, and for the lead's own beat if that puts it between them. If it has moved by its first reading after the lead is back, and is within 20 ms of whole repeats from the new sound, it's found afresh.
- The lead is then looked for at that beat, and at any other that has as many of them, or at least half. Another has to fit it better by 20 ms.
- While nobody plays, bars are counted at the tempo last played, or at a TEMPO sent since. When the lead is found at a tempo over 5% from that, every section is found afresh.
- UNBREAK takes effect at once, in the middle of a bar. The bars of a break that have gone by, up to the one that the section is in, stay excused until the next START, even if the BREAK was sent late.
- An even pattern sounds the same a step later, so it's taken to come in on the beat that it hears, or at the place that it kept if that fits better. If no section that comes in with the lead has a pattern that can tell, the count can slip by the lead's repeat at the start or in a break.
- Any pattern sounds the same when it repeats. When a section first comes in further from the sound than swing explains, and that could be on the lead's own beat, it's taken to be watching the conductor.
- A strike that arrives after its section has played on into the second bar after it is dropped. So is one that's older than its sensor's latest 200.
- Sensors that are new when 4,096 are known are refused, until a START or a REMOVE makes room. That includes their positions, and those heard before the downbeat count too.

## The song's form
- FORM, PART and UNPART leave a section alone if they don't change what it's written to play. So does a FORM that its only pattern comes round with, or a PART that it already has. Changing the lead's parts has everyone judged afresh.
- A PART that's both outside the form and overlapping is `bad_bars`. With `*`, it's refused for everyone if it's refused for one.
- When a section's rests are changed, the latest one stays excused as far as it had gone, like a canceled break.
- A rule that depends on a pattern goes by the one that's due, and in a rest by the one that comes next.
- A section with just one pattern, even with rests, has a swing for each of its steps, as with no form. With more, it has one for each point of the bar.
- A new point's swing is averaged over its first four good bars, against the known points of those bars. If there are none, the section is taken to be where it was, with any drift that it had, provided that's within half a step. That goes for coming in on new points after a rest too.
- With more than one pattern, a beat is found from four bars that have a stroke, or more if few points come twice. Two rests that meet count as one. A search never crosses a BREAK.
- A section is only placed whole repeats from where it's expected if its changes plainly show that, and if it isn't just keeping to one pattern. It's looked for within half a cycle, or within two bars when the lead has just come in.
- An even part doesn't clear a drift that has stopped at a whole step. One that an earlier pattern showed to be real isn't counted over while it stays within 10 ms of what it was at the change. So a section that snaps back by just that much in an even part stays blamed until its next shaped one.
- A section that's found across a change votes for the counts that its strikes fit. If a change within a pass or so puts a section that was in time whole repeats out, the sections vote again, among the places that tied. If the lead's own change shows it to be miscounted, everyone is found afresh.
- If the lead has more than one pattern, a section with no feel yet counts as in time in a vote with half of what swing could explain. So one that sits 100 ms behind an even lead may move the count at the start.

## GOTO
- It changes no bar before the parade's next. Those keep the patterns and the rests that they had, even if it names one of them, so a rest that has gone by stays excused.
- A late one doesn't excuse a rest that only it shows to have been one. A section that was `lost` for such a rest stays so until it's found.
- If it names a bar from before the count slipped, the lead may be found at the count that it had, so the count and the BREAKs go back to where they belong.
- The sections still correct the count when the lead comes in after it. One that's a bar out sounds just like coming in a bar late, so a wrong one that's left in force can move the count there.
- `next` stands for the bar that it means when it's sent, so it only repeats the GOTO in force while that's the same bar. A repeat is accepted even if the count has been put back so far that its bar is beyond the next.
- Before the downbeat of a START, the next bar is bar 1.
- With neither a START nor a form, it's `not_started`.
- PLAN lists only the latest, even before that takes effect.
- SECTION, PART and UNPART keep it, and a new section follows it. A FORM that ends it leaves a section alone if that doesn't change what the section is due to play.
- If the count has been put back so far that a GOTO's bar is beyond the next, PLAN gives the same GOTO for the next bar.
- A fresh server that's sent the plan is at the same bar of the song from its next bar.
- What a section played out of the form isn't held against it. That's from the bar that the GOTO names, or from where the section strayed if that's sooner. A search reads none of it. A beat that it still has lasts into the next bar, and if it strayed for up to three bars, it goes on from the beat that it had before them, and the rest of their strikes count as `stray`. That's unless its beat has since been fitted to later bars alone.
- A GOTO doesn't restart the 12 bars after which a section is `lost`.
- A section that has been found since the bar that a GOTO names, and is whole bars from where it should be, is found afresh. Within a quarter of a bar counts as whole.
- From a GOTO until the lead next breaks or comes in, nobody is found whole bars from where they're expected, so a section that leaps by a bar is `finding` or `lost`. Nor does one that's found while the lead is lost move the count by over half a step. If the lead is found at the count that it had before a slip, everyone is found afresh.
- The pass or so in which a change may have the sections vote again is counted from any GOTO that comes within it.
