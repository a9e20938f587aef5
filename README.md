# Is the Parade in Time
This server tracks the beat of each section of a samba parade, and tells rushing from the delay of traveling sound.

Sensors on the drums send their strikes over UDP. Over TCP, the director gives each section's rhythm, and the sound crew reads who is pulling ahead, where it began, and what delay each sound truck should have. A section 100 meters from the lead drums hears them 290 ms late. If it plays 290 ms late it's in time, and if it creeps up to 200 it's rushing, though it's still behind.

## Running it
Build the server and start it:

    stet build
    export TOKENS=director:change-this-director-token,crew:change-this-crew-token
    export SENSOR_KEY=change-this-sensor-key
    tmp/main --listen 127.0.0.1:9000

It takes UDP and TCP on that one port. In another shell with the same SENSOR_KEY, run this with `python3`. It plays a short parade in which the caixas begin to push at bar 14, and prints what the crew would read:

```python
import hmac, os, socket, time

server = ("127.0.0.1", 9000)
director = socket.create_connection(server).makefile("rw")
sensors = socket.socket(socket.AF_INET, socket.SOCK_DGRAM)

def say(line):
    print(line, file=director, flush=True)
    reply = director.readline().split()
    for _ in range(int(reply[-1]) if reply[-1].isdigit() else 0):
        print(director.readline(), end="")

def report(lines):
    body = "\n".join(lines).encode()
    signature = hmac.new(os.environ["SENSOR_KEY"].encode(), body, "sha256").hexdigest()
    sensors.sendto(signature.encode() + b"\n" + body, server)

start = int(time.time() * 1000) - 25_000
for line in ["AUTH change-this-director-token", "SECTION surdo x...x...",
             "SECTION caixa xxxxxxxx", "TRUCK back", f"START {start} 120"]:
    say(line)

for bar in range(24):
    downbeat, gained = start + 1000 * bar, 12 * max(bar - 12, 0)
    report([f"AT back {downbeat} 80 0"])
    report([f"STRIKE surdo s1 {downbeat + ms} 0 0" for ms in (0, 500)]
           + [f"STRIKE caixa c1 {downbeat + 58 - gained + 125 * n} 100 0" for n in range(8)])

time.sleep(0.2)
for query in ["STATUS", "HEARS caixa", "DELAYS"]:
    say(query)
```

```
parade bar=26 planned=120
section caixa rushing at=100.0,0.0 tempo=121.4 sound=58 ahead=103 since_bar=16 since_at=100.0,0.0
section surdo in_time at=0.0,0.0 tempo=120.0 gain=0
began caixa bar=16 at=100.0,0.0
cue back
section surdo meters=100.0 sound=289 lands=384
truck back meters=20.0 sound=58 lands=153
truck back delay=0 echo=231 suggest=231 echo_then=0
```

The caixas are 103 ms ahead of the truck that they follow, and have been pulling ahead since bar 16. Delaying that truck by 231 ms would take away the echo between it and the lead.

## How it judges
One section is the *lead*, which sets the beat and whose sound the trucks carry. The lead is judged against the director's tempo, and the others against the lead. These words are used below.

- A *bar* is two beats, and the first is bar 1. The *count* is the number of the bar that the server takes the parade to be in.
- A section's *pattern* is its rhythm, written in equal *steps*. A *repeat* is the shortest time after which it sounds the same, which is one step for `xxxxxxxx`.
- Its *cue* is the nearest of the lead and the trucks, and its *sound* is how late it hears the lead from there. A *jump* is a sudden change in that, as when a truck's delay is set.
- A *reading* is the server's estimate, for one bar, of how long after the lead a section played.
- Its *feel* is how long after the sound it plays, which takes in its swing. That's learned from its first three readings.
- Its *place* is how long after the lead it has been playing in time.

When its sound changes, a section may follow it or keep its place, and it's in time anywhere between the two. It's rushing or dragging once it's over 40 ms outside them, and until it's back within 20 ms. Verdicts run two or three bars behind the playing.

## The protocol
Times are Unix milliseconds, delays are milliseconds, and positions are meters on a flat map, within 10 km of its origin. A name has up to 32 of `a-z`, `0-9`, `_` and `-`.

### Sensors, over UDP
A datagram of up to 8,192 bytes begins with a line that has the HMAC-SHA-256 of the rest, in hex, under SENSOR_KEY. Each line after it is a report. Nothing is sent back, and it's safe to send a datagram twice.

| Report | Meaning |
|-|-|
| `STRIKE section sensor time x y` | A drum was struck. A sensor is on one drum, and a section may have many. |
| `AT name time x y` | This is where a truck is, or a section that isn't playing. |

### The director and the crew, over TCP
Send `AUTH token`, and then one command on each line. The reply is `OK` or `ERR reason`, and a query's is `OK n` followed by n lines.

| The director's command | What it does |
|-|-|
| `SECTION name pattern` | Adds a section, or gives its pattern again and has its feel learned afresh. A pattern such as `x..x..x.\|x.x.x...` has 1 to 4 bars, each of the same 1 to 16 steps, and `x` is a stroke. |
| `LEAD name` | Names the lead. At first it's the first section. |
| `TRUCK name` | Adds a sound truck. |
| `REMOVE name` | Removes a truck, or a section other than the lead. |
| `BREAK name first last` | Plans a break from the pattern in these bars. `*` is every section that there is now. |
| `UNBREAK name` | Cancels its breaks, or with `*` everyone's. The bars that have gone by stay excused. |
| `FORM bars` | Sets the song's length, from 1 to 1,000 bars. `FORM none` removes it and every part. |
| `PART name first last pattern` | Has the section, or `*`, play this in those bars of the song. `rest` in place of a pattern makes them a planned break. |
| `UNPART name` | Removes its parts, or with `*` everyone's. |
| `GOTO bar form_bar` | Says that the parade's `bar`, or the `next`, is that bar of the song. |
| `AIR celsius` | Sets the speed of sound. At first the air is at 25. |
| `START time tempo` | Gives the downbeat of bar 1, or `now`, and 40 to 240 beats a minute. It forgets what was played before. |
| `TEMPO tempo` | Changes the tempo that the director wants. |

| Anyone's command | What it does |
|-|-|
| `STATUS` | Gives the count and each section's state. While anyone is rushing, `began` names the section that started first. |
| `HEARS section` | Gives its `cue`, and for each other section and truck, how long the `sound` takes and how long after its own beat that one `lands`. |
| `DELAYS` | Gives, for each truck, the worst `echo` between it and the lead among the sections that follow it, the delay to `suggest`, and the `echo_then`. A truck may have `no_listeners` or `no_position` instead. |
| `DELAY truck ms` | Records the delay that the crew has set on a truck. |
| `PLAN` | Lists the commands that would set this parade up again, at the same bar. |
| `COUNTS` | Says what became of the sensors' reports since the latest START. |

A position is stale after 10 seconds with no report. It's still used, but a line of DELAYS that rests on it ends like `stale=back,caixa`. So a section on a break should send AT.

| A section's state | Meaning |
|-|-|
| `in_time`, `rushing`, `dragging` | This is its verdict, and `ahead` is how far it's ahead of where it should be. The lead has `gain` instead, which is what it has gained on the director's tempo in four bars. |
| `playing` | It has the beat, but no recent verdict, as in its first bars or while the lead is out. |
| `finding` | It's due to play, and its beat is being looked for. |
| `lost` | That has gone on for 12 bars, or up to 16 with a long pattern. |
| `on_break` | It's in a planned break or a rest. |

### The song's form
    SECTION tamborim x..x..x.|x.x.x...
    FORM 32
    PART tamborim 17 28 xxxxxxxx
    PART * 29 32 rest

The song repeats from bar 1, and each time through is a *pass*, so STATUS's first line ends like `pass=2 form_bar=5`. Outside its parts, a section plays its SECTION pattern. One that plays what's written keeps its beat and its verdict through each change.

When the song is cut or repeated, send a GOTO. `GOTO next 25` says that the next bar is bar 25 of the song, and `GOTO 41 17` that the parade's bar 41 was its bar 17. Either takes effect from the next bar, and it's safe to send the latest again.

### Refusals
A command that's refused changes nothing. The first five reasons also close the connection.

| `ERR` | Reason |
|-|-|
| `bad_token` | The first line wasn't AUTH with a known token. |
| `try_later` | This address has tried too many wrong tokens. |
| `busy` | The server has no room for another connection. |
| `too_long` | The line is over 512 bytes. |
| `unknown_command` | The line isn't a command, or has the wrong number of words. |
| `forbidden` | The crew sent one of the director's commands. |
| `bad_name`, `bad_pattern`, `bad_tempo` | That word isn't as described above. A pattern needs a stroke. |
| `bad_air`, `bad_delay`, `bad_time` | The air isn't from -40 to 60, the delay isn't from 0 to 100,000, or the START isn't within a day of now. |
| `bad_bars` | The bars aren't in order from 1 to 1,000,000, a form's length is out of range, a part or a `form_bar` would lie outside the form, or a GOTO's bar is beyond the next. |
| `unknown_name` | There's no such section or truck. |
| `name_taken` | A section and a truck would share a name. |
| `is_lead` | The lead can't be removed. |
| `no_form` | PART and GOTO need a FORM. |
| `overlap` | The part shares some of another's bars. One with the same bars replaces it. |
| `not_started` | TEMPO and GOTO need a START, and STATUS needs its downbeat to have come. |
| `no_position` | HEARS needs the positions of that section and of the lead. |
| `full` | There's room for 64 sections and 64 trucks, and for 1,000 breaks and 64 parts in each section. |

### The lines of COUNTS
| Line | What it counts |
|-|-|
| `matched` | The strike was matched to a stroke of the pattern. |
| `stray` | It was near no stroke. |
| `in_break` | It was played in a break or a rest. |
| `searched` | Its section's beat was still being found. |
| `located` | The report was an AT. |
| `repeated` | The strike had been heard before, or was older than its sensor's latest 200. |
| `late` | It arrived after its section had played on into the second bar after it. |
| `in_future` | Its time was over half a second ahead of the server's clock. |
| `not_started` | There was no START, or it came over a bar before the downbeat. |
| `unknown_name` | There's no such section or truck. |
| `full` | It came from a new sensor when 4,096 were known. A START or a REMOVE makes room. |
| `malformed` | The line wasn't a report. |
| `unsigned` | A whole datagram had no valid signature. |

## Limits
The server has only heard simulated drummers, and the rates below come from those. Two remedies come up often:
- To *relearn* a section, send its SECTION again while it's playing in time.
- To *restart the count*, send a START whose time makes the present bar right at the present tempo, and then any GOTO again. This also relearns everyone.

### Setting up
| Limit | What to do |
|-|-|
| Nothing is encrypted, and nothing survives a restart. | Use a private network, and keep a recent PLAN to send again. |
| After a START in mid-parade, as in that PLAN, sections are `lost` for about four bars. | Wait for them to be found. |
| Sensors' clocks have to agree to a few milliseconds, and with the server's to half a second. | Synchronize them, and watch `in_future`. |
| A section's drummers are tracked as one, which held when they were 60 ms apart but not always at 90. | Enter a section that's over 20 meters long as two. |
| Timing that scatters by over 12 ms, or 8 with sixteen steps, gets gaps and some false verdicts. So may very uneven swing. | Write the pattern with fewer steps. |
| One sensor that fires wildly can leave its section with no verdict, and no reply names it. | Watch `stray`, and switch the sensor off. |

### Drift that's missed
| Limit | What to do |
|-|-|
| A section that's early from the start, or when it's relearned, has that taken for its feel. This hides up to half a step of its pattern plus half of the lead's, or 125 ms for eight steps at 120. | Check `lands` in HEARS, and relearn it once it's right. |
| A drift that stays for eight bars at a whole number of repeats within the bar is called in time. So a rush of 5 ms a bar or less in `xxxxxxxx` keeps being forgiven. | Act on its first verdict. |
| A drift toward a new sound looks like following it, so a DELAY can clear it. So can a quick drift the other way, if the pattern repeats within the bar. | Correct a drift before changing a delay. |
| A drift during a change of tempo is taken for swing, as far as swing could have stretched. | Check `lands` afterwards. |
| A PART for the lead relearns everyone, which clears a drift and then blames its cure. | Relearn the section once it's right. |
| A verdict takes 8 to 12 bars after a long rest, and up to four more the first time. A section that plays less, a lead that rests every few bars, or a section over 12 bars from the lead may never get one. | Judge those by ear, and choose a lead that plays throughout. |
| Each TEMPO hides the lead's `gain` for some bars, even if it's the same one. | Don't repeat it. |
| If the lead gives way to a rush, `began` may move to the lead. | Note the first `began`. |

### Verdicts that are wrong
| Limit | What to do |
|-|-|
| A jump that's within about 20 ms of a whole number of steps can leave `lands` whole steps out, and a later drift misread. After any jump, up to 0.4% of sections got a false verdict. | Choose a delay that's further from whole steps. |
| If the server hears late of a truck or its delay, a section can be left with the wrong feel, as 1.5% of patterns that repeat within the bar were. | Send AT and DELAY before the START, or relearn it. |
| A section that starts by watching the conductor, and later goes by ear, is called dragging. | Relearn it. |
| Offsets that cancel each other, such as a swung lead beside a section that's late by a fixed time, can be blamed after a large change of tempo. So can a section that watches the conductor, if its swing puts it right on its sound. | Relearn it at the new tempo. |
| A section that swings one part differently reads as slipping. A slip of up to half a step into a part whose strokes all fall on new points of the bar is learned as swing. | Relearn it. |
| A section that misses a change is playing a wrong pattern, which was blamed in up to 2%. | Have it play what's written. |

### A count that's wrong
BREAKs and the form go by the count, and nothing warns when it slips, so compare STATUS's `bar` with the drummers' own. Sections that play in time may then stay blamed. To put it right, restart the count once the drummers are together.

| Limit | How to avoid it |
|-|-|
| When the lead comes in, the others correct its count. If most of those that could tell are wrong by the same amount, they're believed. If none can tell, it may slip by the lead's repeat. | Give an exact START, and choose a lead with a long repeat. |
| A lead that sits out the opening, or whose sensors start late, can cost a bar. | Have it send an AT first. |
| While the lead is out, most of those that play on are believed, even a single one. One that was already drifting isn't, so alone it can't carry a change of tempo. An even split or a change of sound went wrong in up to 2% when the tempo changed too, and less often with human timing or a silent lead. | Keep several sections playing, and hold the tempo and the delays. |
| A LEAD in or just before a break can move the count, and get the old lead blamed. | Change the lead over ten bars before a break, or after it. |
| A leap in tempo can do such harm too, even after a TEMPO, if the lead is on a break or repeats within the bar. So can a quick change with no TEMPO. A tempo that soon doubles or halves may not be followed. | Change it gradually while the lead plays, and send the TEMPO. |
| An unplanned stop or leap leaves longer patterns than the lead's blamed. | Plan it with a BREAK. |
| Drummers who skip or repeat bars, or hold a rest too long, are out of the form. That can blame them or move the count, and so can a GOTO that's a bar out. | Send the right GOTO within three bars. If it's late, name the bar where they left the form, and if `bar` stays wrong, use `next`. |

## What's proved and what's tested
**The proofs don't show that a verdict is right,** because they start from readings. Making readings is only tested: that's finding and following the beat, taking out swing, and putting each strike at the right step and bar. So are keeping the count, working out the sound's delay, and putting the replies together.

These are proved. A feel may be learned again, after a jump or at a new tempo. When that happens, and what's learned, are only tested, so the first two hold for as long as a section goes by one feel.
- **Swing.** However the sound's delay changes, a section is never said to drift if its readings stay within 20 ms of one distance from the sound, or within 5 ms of one distance from the lead. Its first three have to be ones that sound and swing explain, and if it follows the sound, no nearer to one from before a jump.
- **Sound.** Once its feel is learned, a section is in time anywhere from its place to the sound. `ahead` is exactly how far it's outside those, and over 40 ms is rushing or dragging. Its place moves only toward the sound, keeps within 20 ms of as far as it has followed, and gets there within ten verdicts in a row right on the sound. A section that a jump finds on the old sound, and a place that's carried over to a new lead, are only tested.
- **Learning a feel again.** After a jump, that never gets a section blamed for keeping within 5 ms of its place, and never loses a lone feel that fitted the old sound. With two feels, it's in time within 20 ms of the sound by either.
- **Playing before the lead.** No delay excuses more of it than swing could explain, except in a section that a change of lead left there. That allowance is wide, as the limits say, and it grows if the feel is learned again at a slower tempo.
- **The lead's tempo.** The lead begins to drift just when a `gain` that's read passes 40 ms either way. Which gains are read is only tested.
- **Waiting for a verdict.** A section other than the lead skips readings only after a jump, and at most 12 go by between verdicts, or 15 before the first. That it gets readings at all is only tested.
- **Breaks and rests.** A section is never `lost` in one, or in the 12 bars after it, even after an UNBREAK, a GOTO or a change of parts. While it has the beat, a strike in one is neither matched nor a stray. A search for the beat reads none from a break, but for the last half step. Working out which bars are rests, and that a search skips them, are only tested.
- **Changes of pattern.** Only a director's command has a section judged afresh. Following its strikes and finding its beat leave its feel and its verdict alone. That the readings don't move at a change is only tested.
- **Parts.** A part that lies within the form is refused just if it partly overlaps another or would be the 65th, and replaces only one with the same bars.
- **GOTO.** The one that's in force is accepted again, and changes nothing. Any other is refused just if there's no START or form, or a bar is out of range, and it changes the song's bar in no bar before the next. As it's sent, it changes no BREAK, feel, verdict or count. That they stay right afterwards is only tested.
- **Each strike matches once.** A sensor's strike is taken only once, however often it's sent. It's matched to one stroke at most, and no later search reads it again until a START. Correcting a count neither adds a match nor loses one. That a sensor is remembered until a START or a REMOVE is only tested.
- **The lead's count.** No count has more votes than the one that wins. Who votes for which, and moving the parade there, are only tested.
- **Delays.** A suggested delay is never negative, and no other leaves a shorter echo, given the travel times. A section's cue is the nearest of the lead and the trucks, and a truck's followers are just those whose cue it is.
- **Stale positions.** A report keeps a position fresh for just 10 seconds after its time, in whatever order reports come. Dropping repeats and old ones is only tested.
- **Access.** A connection has the role that its token is named for, and only the director can have the director's commands carried out. A report is recorded only if its datagram's first line is the HMAC of the rest. Stet's libraries compare the tokens and HMACs, which is only tested here.

Everything else is only tested, mostly on simulated parades with swing, human timing, and lost and reordered datagrams. A script also plays the largest parade, of 35,000 strikes a second, through the built server, which took about 200,000 a second on one core.

## Working on it
`stet prove` proves the claims, and `stet test --scripts` runs the tests and that script. NOTES.md has the rules that aren't given here.

| In src/ | What it does |
|-|-|
| datagrams, talk, protocol, report | Take the reports and the commands, and word the replies. |
| parade | Holds the state. Its parts are finding, which decides where to search, pulse and counting, which keep the count, and judging, which sets each bar beside the lead's. |
| section | Follows one section. Its parts are feel, which takes the readings, and placing, which checks that it's followed at the right step. |
| pattern, score, route, breaks | Say which stroke is due when. |
| search, track | Find a beat, and follow it. |
| drift | Gives the verdict, with sound and jump for a jump, stretch for a new tempo, and plateau for a drift that has stopped. |
| carriers, poll | Ask the other sections where the lead's beat is. |
| acoustics | Works out what each section hears. |
| parades/ | Tests whole parades, with a file for each subject. They all use the rig in avenue.tests. |
