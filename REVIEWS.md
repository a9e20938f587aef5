# Reviews

## 2027-01-09, at dc9a698
Four bugs. Each case below was seen on the built server, over UDP and TCP in real time.

Unless a case says otherwise, START is exact, the tempo is 120 and the air 25. The first section named is the lead, and stands at 0,0, as do the others if no place is given. Each has one sensor, and plays just what's due, exactly, as late as its `sound`. Commands are sent and STATUS is asked near the middle of a bar. The "usual plan" is `SECTION lead x...x..x`, `SECTION tamborim x..x..x.|x.x.x...`, `FORM 32` and `PART tamborim 17 32 xxxxxxxx`.

### What was tried
- On the built server: the cases below, odd numbers, names and lines, bad datagrams, a stranger, the crew sending the director's commands, four callers at once, a START in mid-song, and a PLAN of 68,000 lines sent to a fresh server. Only what's listed here went wrong.
- On an uncommitted copy with a simulated clock: about 28,000 parades. They had tempos of 40 to 240, walking sections, many sensors, outages, backlogs, restarts and repeated commands, and each of LEAD, TEMPO, DELAY, SECTION and UNBREAK near a break. Another 6,000, with random commands and bad playing, gave no panic.

### Bugs, worst first
**1. A GOTO that's sent twice can move the count of bars, lose a section, or hide a rush.**
- Input: `SECTION lead x...x..x`, `SECTION tamborim x..x..x.|x.x.x...`, `FORM 32` and `PART lead 1 16 x.x.x.x.`. In bar 41 the drummers cut to the song's bar 17, and in that bar the director sends `GOTO 41 17`. In bar 42 comes `TEMPO 128`, and everyone speeds up evenly to that over bars 42 to 45. In bar 50 the director sends `GOTO 41 17` again.
- Right answer: the repeat says nothing new. By rule 10 the count stays, and by the ticket a section that has the beat and plays what's due keeps it. Without the repeat, bar 98 has `bar=98`, `form_bar=10` and both sections `in_time`.
- What it did: the lead is `finding` in bar 53. From bar 54 on, the count is a bar short, so bar 98 has `bar=97` and `form_bar=9`. Tamborim is `lost` from bar 68 to the end.
- It needs no change of tempo. With the usual plan, the drummers cut to the song's bar 18 in bar 41, and `GOTO 41 18` is sent in bars 41 and 47. Tamborim gains 20 ms a bar from bar 42 until it's 100 ms early. It should stay `rushing` with `since_bar=44`, as it does with one GOTO. It's `in_time ahead=-25` in bars 49 to 58, with no `began`, and is later `rushing` with `since_bar=60`.

**2. If a section's sound changes in or just before the lead's break, sections that play in time can be blamed from then on.**
- Input: `SECTION surdo x...x...`, `SECTION caixa x...x..x` at 85,0, `TRUCK back` at 65,0, and `BREAK surdo 41 44`. In bar 38 the crew sends `DELAY back 280`. From bar 39 caixa plays on the new sound, 338 ms after the lead. The lead comes back exactly on time.
- Right answer: caixa is `in_time ahead=0`, as it is with no break. By rule 5, nobody is blamed for a change in the sound's delay.
- What it did: from bar 52 to the end (bar 98), it's `rushing ahead=220`, with `began caixa bar=49`.
- Walking does it too. At a tempo of 140, take `SECTION surdo xxxxxxxx`, `SECTION caixa x...x..x`, `SECTION agogo ....x...` at 20,0, and `BREAK surdo 41 56`. During the break caixa walks evenly from 40,0 to 20,0, keeping on the sound. From bar 63 to the end, caixa is `dragging ahead=-50`, and agogo, which never moved, is `dragging ahead=-108`. With no break, both stay `in_time`.

**3. A LEAD in or just before a break can get the old lead blamed from then on, and move the count.**
- Input: `SECTION surdo x...x..x`, `SECTION caixa x...x...` at 60,0, and `BREAK * 41 48`. Caixa always plays 173 ms after surdo, and both come back exactly on time. In bar 39 the director sends `LEAD caixa`.
- Right answer: both are `in_time`, and the count holds, as they do with no break, or with the LEAD in bar 30. NOTES.md says that after a new lead a section is in time where it was, and rule 7 that sections that come back together aren't blamed.
- What it did: surdo is `dragging ahead=-103` from bar 58 to the end, and bar 98 has `bar=97`. With the LEAD in bar 44, surdo is `dragging ahead=-52` from bar 59 to the end.

**4. A parade that follows a TEMPO can be left with a wrong count, or a false verdict that stays.**
- Input: `SECTION surdo x...x..x`, `SECTION caixa x...x..x` at 20,0, and `BREAK surdo 41 44`. In bar 40 the director sends `TEMPO 140`. Caixa plays at 140 from bar 41, and surdo joins it on time in bar 45.
- Right answer: bar 98 has `bar=98`. Caixa sounded every bar, at the tempo that was called.
- What it did: from bar 45 the count is a bar short, and bar 98 has `bar=97` with both `in_time`. Nothing warns of it, though BREAKs and the form go by that count.
- With `SECTION surdo xxxxxxxx`, no break and `TEMPO 110`, both take up the tempo at bar 41. Caixa is `dragging ahead=-273` from bar 47 to the end, and should be `in_time`. README.md allows only a false verdict "on the way". If NOTES.md's line on an even lead that "leaps as one" is meant to cover a called TEMPO, this half is a gap and not a bug.

### Gaps for the owner to decide
README.md or NOTES.md allows each of these, or doesn't rule it out, but they could hurt.
- **A section that's early from the start is never reported.** `x.xx.x..`, standing beside a lead of `x...x..x` and always 100 ms before it, is `in_time ahead=0`, since that's learned as its feel. Sending the same SECTION again likewise turns `rushing` at 100 ms into `in_time ahead=0`. Rule 5's exceptions don't list this.
- **A slow rush keeps being forgiven.** `xxxxxxxx` gains 4 ms a bar from bar 20. It's `in_time` in bars 57 to 63 and 88 to 94, and in bar 98 it has `ahead=55` and `since_bar=88`, when it's about 300 ms early.
- **A lead that rests often may never be judged.** With `FORM 4` and `PART surdo 4 4 rest`, a parade that plays at 126 against a planned 120 has its lead `playing` or `on_break` through bar 98, with no `gain`.
- **Nor may a section that plays briefly.** With `FORM 16` and `PART agogo 7 16 rest`, a section that has crept 100 ms early is never `rushing` in bars 60 to 98.
- **A lead that sits out the opening can cost a bar.** At 140, take `SECTION surdo x...x..x`, `SECTION caixa x...x...` at 100,0, and `BREAK surdo 1 8`. From bar 9 on, the count is a bar too high, with no warning. It's right if surdo sends an AT first.
- **A GOTO that's a bar out moves the count at the next rest.** Take a lead of `x.xx.x..|x.x..x..`, the usual tamborim with no part, `FORM 32` and `PART * 29 32 rest`. The drummers go to the song's bar 5 in bar 21, after `GOTO next 6`. From bar 53 on, the count is a bar short, and soon everyone is `in_time`.
- **A new DELAY clears a drift toward it.** A section that's dragging by 90 ms is `in_time ahead=0` from the bar after its truck gets `DELAY back 188`, though it hasn't moved.
- **A restarted server calls everyone `lost` at first.** After a START that puts the parade in bar 74, as PLAN's does, sections that play well are `lost` for four bars, and not `finding`.
