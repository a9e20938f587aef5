# Reviews
Bugs 1, 2, 5, 6 and 7 below have since been fixed.

## 2027-01-09, at dc9a698
Four bugs. Each case below was seen on the built server, over UDP and TCP in real time.

Unless a case says otherwise, START is exact, the tempo is 120 and the air 25. The first section named is the lead, and stands at 0,0, as do the others if no place is given. Each has one sensor, and plays just what's due, exactly, as late as its `sound`. Commands are sent and STATUS is asked near the middle of a bar. The "usual plan" is `SECTION lead x...x..x`, `SECTION tamborim x..x..x.|x.x.x...`, `FORM 32` and `PART tamborim 17 32 xxxxxxxx`.

### What was tried
- On the built server: the cases below, odd numbers, names and lines, bad datagrams, a stranger, the crew sending the director's commands, four callers at once, a START in mid-song, and a PLAN of 68,000 lines sent to a fresh server. Only what's listed here went wrong.
- On an uncommitted copy with a simulated clock: about 28,000 parades. They had tempos of 40 to 240, walking sections, many sensors, outages, backlogs, restarts and repeated commands, and each of LEAD, TEMPO, DELAY, SECTION and UNBREAK near a break. Another 6,000, with random commands and bad playing, gave no panic.

### Bugs, worst first
**1. A GOTO that's sent twice can move the count of bars, lose a section, or hide a rush.**
- Input: `SECTION lead x...x..x`, `SECTION tamborim x..x..x.|x.x.x...`, `FORM 32` and `PART lead 1 16 x.x.x.x.`. In bar 41 the drummers cut to the song's bar 17, and in that bar the director sends `GOTO 41 17`. In bar 42 comes `TEMPO 128`, and everyone speeds up evenly to that over bars 42 to 45. In bar 50 the director sends `GOTO 41 17` again.
- Right answer: the repeat says nothing new. By rule 10 the count stays, and by the ticket a section that has the beat and plays what's due keeps it. Without the repeat, bar 98 has `bar=98`, `form_bar=10` and both sections `in_time`.
- What it did: the lead is `finding` in bar 53. From bar 54 on, the count is a bar short, so bar 98 has `bar=97` and `form_bar=9`. Tamborim is `lost` from bar 68 to the end.
- It needs no change of tempo. With the usual plan, the drummers cut to the song's bar 18 in bar 41, and `GOTO 41 18` is sent in bars 41 and 47. Tamborim gains 20 ms a bar from bar 42 until it's 100 ms early. It should stay `rushing` with `since_bar=44`, as it does with one GOTO. It's `in_time ahead=-25` in bars 49 to 58, with no `began`, and is later `rushing` with `since_bar=60`.

**2. If a section's sound changes in or just before the lead's break, sections that play in time can be blamed from then on.**
- Input: `SECTION surdo x...x...`, `SECTION caixa x...x..x` at 85,0, `TRUCK back` at 65,0, and `BREAK surdo 41 44`. In bar 38 the crew sends `DELAY back 280`. From bar 39 caixa plays on the new sound, 338 ms after the lead. The lead comes back exactly on time.
- Right answer: caixa is `in_time ahead=0`, as it is with no break. By rule 5, nobody is blamed for a change in the sound's delay.
- What it did: from bar 52 to the end (bar 98), it's `rushing ahead=220`, with `began caixa bar=49`.
- Walking does it too. At a tempo of 140, take `SECTION surdo xxxxxxxx`, `SECTION caixa x...x..x`, `SECTION agogo ....x...` at 20,0, and `BREAK surdo 41 56`. During the break caixa walks evenly from 40,0 to 20,0, keeping on the sound. From bar 63 to the end, caixa is `dragging ahead=-50`, and agogo, which never moved, is `dragging ahead=-108`. With no break, both stay `in_time`.

**3. A LEAD in or just before a break can get the old lead blamed from then on, and move the count.**
- Input: `SECTION surdo x...x..x`, `SECTION caixa x...x...` at 60,0, and `BREAK * 41 48`. Caixa always plays 173 ms after surdo, and both come back exactly on time. In bar 39 the director sends `LEAD caixa`.
- Right answer: both are `in_time`, and the count holds, as they do with no break, or with the LEAD in bar 30. NOTES.md says that after a new lead a section is in time where it was, and rule 7 that sections that come back together aren't blamed.
- What it did: surdo is `dragging ahead=-103` from bar 58 to the end, and bar 98 has `bar=97`. With the LEAD in bar 44, surdo is `dragging ahead=-52` from bar 59 to the end.

**4. A parade that follows a TEMPO can be left with a wrong count, or a false verdict that stays.**
- Input: `SECTION surdo x...x..x`, `SECTION caixa x...x..x` at 20,0, and `BREAK surdo 41 44`. In bar 40 the director sends `TEMPO 140`. Caixa plays at 140 from bar 41, and surdo joins it on time in bar 45.
- Right answer: bar 98 has `bar=98`. Caixa sounded every bar, at the tempo that was called.
- What it did: from bar 45 the count is a bar short, and bar 98 has `bar=97` with both `in_time`. Nothing warns of it, though BREAKs and the form go by that count.
- With `SECTION surdo xxxxxxxx`, no break and `TEMPO 110`, both take up the tempo at bar 41. Caixa is `dragging ahead=-273` from bar 47 to the end, and should be `in_time`. README.md allows only a false verdict "on the way". If NOTES.md's line on an even lead that "leaps as one" is meant to cover a called TEMPO, this half is a gap and not a bug.

### Gaps for the owner to decide
README.md or NOTES.md allows each of these, or doesn't rule it out, but they could hurt.
- **A section that's early from the start is never reported.** `x.xx.x..`, standing beside a lead of `x...x..x` and always 100 ms before it, is `in_time ahead=0`, since that's learned as its feel. Sending the same SECTION again likewise turns `rushing` at 100 ms into `in_time ahead=0`. Rule 5's exceptions don't list this.
- **A slow rush keeps being forgiven.** `xxxxxxxx` gains 4 ms a bar from bar 20. It's `in_time` in bars 57 to 63 and 88 to 94, and in bar 98 it has `ahead=55` and `since_bar=88`, when it's about 300 ms early.
- **A lead that rests often may never be judged.** With `FORM 4` and `PART surdo 4 4 rest`, a parade that plays at 126 against a planned 120 has its lead `playing` or `on_break` through bar 98, with no `gain`.
- **Nor may a section that plays briefly.** With `FORM 16` and `PART agogo 7 16 rest`, a section that has crept 100 ms early is never `rushing` in bars 60 to 98.
- **A lead that sits out the opening can cost a bar.** At 140, take `SECTION surdo x...x..x`, `SECTION caixa x...x...` at 100,0, and `BREAK surdo 1 8`. From bar 9 on, the count is a bar too high, with no warning. It's right if surdo sends an AT first.
- **A GOTO that's a bar out moves the count at the next rest.** Take a lead of `x.xx.x..|x.x..x..`, the usual tamborim with no part, `FORM 32` and `PART * 29 32 rest`. The drummers go to the song's bar 5 in bar 21, after `GOTO next 6`. From bar 53 on, the count is a bar short, and soon everyone is `in_time`.
- **A new DELAY clears a drift toward it.** A section that's dragging by 90 ms is `in_time ahead=0` from the bar after its truck gets `DELAY back 188`, though it hasn't moved.
- **A restarted server calls everyone `lost` at first.** After a START that puts the parade in bar 74, as PLAN's does, sections that play well are `lost` for four bars, and not `finding`.

## 2027-01-09, at 696ac28
A second review of the same code, which looks where the first didn't. Four more bugs. Each bug and gap below was seen on the built server in real time, with the defaults given above. "To the end" is to bar 98.

### What was tried
- On the built server: the cases below, and the largest parade with 64 trucks, with 1,000 breaks in each section, and with a runaway section while the lead is silent. None took over 0.4 s of CPU a bar, or lost a strike. A PLAN with the longest names and patterns, of 3.9 MB, was answered too.
- On an uncommitted copy with a simulated clock: about 7,600 parades, with uneven swing, gradual changes of tempo, walking, 3 m of noise in positions, sensors that start late, single sections' breaks, REMOVE and AIR. Also a few with sensors that report every three seconds, or with a wrong LEAD, TEMPO or DELAY that's then corrected. DELAYS matched a brute-force answer on 1,000 layouts. Nothing panicked.
- Seen only on that copy, and not followed up: 14 of 800 parades that changed tempo by 6 or 12 within 4 to 20 bars, with no TEMPO, got a false verdict or a wrong count. Those that I looked at had a pattern with silent bars, or a lead of sixteen even steps. One of 800 with uneven swing left such an even section `lost`. And 23 of 800 with late sensors were miscounted, which looks like the gap above on a lead that sits out the opening.

### Bugs, worst first
**5. If one section rushes during the lead's break, the sections that kept time can be blamed in its place.**
- Input: `SECTION surdo xxxxxxxx`, `SECTION caixa x.xx.x..`, `SECTION agogo x...x..x`, `SECTION tamborim x...x..x` and `BREAK surdo 33 48`. From bar 33 caixa gains evenly, until it's 100 ms early at bar 48, and stays there. The other two keep exact time, and the lead comes back exactly on time.
- Right answer: caixa is `rushing ahead=100` and the others are `in_time`, as they are with no break. By NOTES.md the lead is put where most sections are in time, and those that played on count too. Here two of the three are in time at its true place.
- What it did: from bar 55 to the end, caixa is `in_time ahead=-25`, agogo and tamborim are `dragging ahead=-125`, and there's no `began`.
- With a lead of `x...x...` and a rush of 300 ms, caixa is `dragging ahead=-200`, the other two are `dragging ahead=-500`, and the count is half a bar too high.
- With a lead of `x...x..x` and a rush that reaches 600 ms at bar 53, caixa is `dragging ahead=-400`, the other two are `dragging ahead=-1000`, and the count is a bar too high. That also happens with no BREAK, if the lead's sensor is out for those bars.
- On the simulated copy, with an even lead, samba swing, 4 ms of error, three sections in time and one that drifts by 70 to 200 ms, 69 of 400 such parades ended wrong. With no break, none of 400 did.

**6. If the server learns of a truck or its delay late, a section that follows the suggested delay is blamed from then on.**
- Input: `SECTION surdo x...x..x`, `SECTION caixa x.xx.x..` at 85,0, and `TRUCK back` at 65,0, whose first AT comes in bar 12 and then once a bar. Caixa plays on the truck's sound all along, 58 ms after the lead. In bar 39 DELAYS has `suggest=188`, and in bar 40 the crew sends `DELAY back 188`. From bar 41 caixa plays on the new sound, 246 ms after the lead.
- Right answer: `in_time ahead=0`, as it is if the truck reports from the start. By README.md a section is in time on the new sound after a DELAY, and by rule 5 nobody is blamed for a change in it.
- What it did: from bar 48 to the end, it's `dragging sound=246 ahead=-188`, though it plays exactly `sound` after the lead. Until the DELAY it was `in_time sound=58 ahead=0`, so nothing warned of it.
- A DELAY that's recorded late does it too. The truck reports from the start, and is set to 300 ms, so caixa plays 358 ms after the lead. `DELAY back 300` is only sent in bar 20, and caixa is `in_time ahead=0` from bar 21. In bar 50 comes the suggested `DELAY back 188`, and caixa follows it. From bar 61 to the end it's `rushing ahead=94`, with `began caixa bar=58`.

**7. Steady swing is reported as drift after a large change of tempo.**
- Input: `SECTION surdo x...x..x` and `SECTION agogo .x.x`, at a tempo of 140. Agogo plays a triplet shuffle, with each stroke always a third of a step late. Both slow down evenly to 80 from bar 30 to bar 60, where the director sends `TEMPO 80`.
- Right answer: agogo is `in_time`, as it is with no swing. SPEC.md and rule 1 say that steady swing is never drift, and NOTES.md measures swing in steps and allows half of one.
- What it did: it's `dragging` from bar 58, and has `ahead=-54` from bar 65 to the end. Going from 90 to 150 leaves it `rushing ahead=44`.

**8. If the only section that plays through the lead's break was already rushing, the count doesn't follow its tempo.**
- Input: `SECTION surdo x...x..x`, `SECTION caixa x.xx.x..` and `BREAK surdo 33 64`. From bar 15 to bar 22 caixa gains 70 ms, and keeps that. From bar 32 to bar 50 the tempo rises evenly to 126, and the lead comes back at that tempo, 70 ms after caixa.
- Right answer: bar 98 has `bar=98`, and caixa is `rushing ahead=70`. It sounded every bar and never lost its beat. The count is right if it wasn't rushing.
- What it did: from bar 52 the count is a bar short, so the lead is still `on_break` in bar 65. From bar 72 to the end, caixa is `rushing ahead=1022`.

### Gaps for the owner to decide
- **`began` can move from the section that pulled to the one that followed.** The lead plays at 120.8 against a planned 120, which is `in_time gain=27`. Caixa rushes by 80 ms, and STATUS has `began caixa bar=33`. When the lead gives way and rises to 122.8 over bars 45 to 50, that becomes `began surdo bar=9`.
- **A PART for the lead clears everyone's drift, and then blames the cure.** With `FORM 32`, a section is `rushing` at 100 ms when `PART surdo 29 32 x...x...` is sent in bar 40. It's `in_time ahead=0` from bar 49. When it goes back in time in bar 60, it's `dragging ahead=-100` from bar 69 to the end. NOTES.md has everyone judged afresh, but rule 9 says that a written change never clears a drift.
- **A section that starts by eye may never go by ear.** One at 100,0 plays with the lead until bar 30, and eases onto the sound by bar 60. It ends `dragging sound=289 ahead=-289`.
- **An unplanned stop leaves a two-bar pattern blamed.** A lead of `x...x..x` and the usual tamborim, with no form, both stop for bar 41, and start again together from the top. Tamborim is `dragging ahead=-1000` from bar 49 to the end. NOTES.md warns of this only for an even lead.
- **One faulty sensor takes out its section.** Beside three good sensors on `x.xx.x..`, a fourth fires about 17 times a second from bar 31. The section is `finding`, `playing` or `lost` from bar 34 to the end, and its rush of 70 ms is never reported. No reply names the sensor, and no command shuts it out.
- **Repeating the TEMPO hides the lead's rush.** The parade plays at 124, and the director sends `TEMPO 120`, which is already the plan, every four bars from bar 30 to bar 66. The lead is `playing`, with no `gain` or `began`, in bars 35 to 72.
