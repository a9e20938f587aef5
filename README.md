# Is the Parade in Time
A server that tracks the beat of each section of a samba parade, and tells rushing from the delay of traveling sound.

Sensors send drum strikes over UDP. Over TCP, the director gives each section's rhythm, and the sound crew reads who is pulling ahead, where it began, and what delay each sound truck should have. A section 100 meters from the lead hears it 290 ms late. If it plays 290 ms late it's in time, and if it creeps up to 200 it's rushing, though it's still behind.

## Running it
Build it with `stet build`, and then:

    export TOKENS=director:change-this-director-token,crew:change-this-crew-token
    export SENSOR_KEY=change-this-sensor-key
    tmp/main --listen 127.0.0.1:9000

It takes UDP and TCP on that one port, and keeps everything in memory. Neither is encrypted, so use a private network. With the same variables set, this plays a short parade in which the caixas begin to push at bar 14:

```python
import hmac, os, socket, time

server = ("127.0.0.1", 9000)
director = socket.create_connection(server).makefile("rw")
sensors = socket.socket(socket.AF_INET, socket.SOCK_DGRAM)

def say(line):
    print(line, file=director, flush=True)
    reply = director.readline().split()
    for _ in range(int(reply[-1]) if reply[-1].isdigit() else 0):
        print(director.readline(), end="")

def report(lines):
    body = "\n".join(lines).encode()
    signature = hmac.new(os.environ["SENSOR_KEY"].encode(), body, "sha256").hexdigest()
    sensors.sendto(signature.encode() + b"\n" + body, server)

start = int(time.time() * 1000) - 25_000
for line in ["AUTH change-this-director-token", "SECTION surdo x...x...",
             "SECTION caixa xxxxxxxx", "TRUCK back", f"START {start} 120"]:
    say(line)

for bar in range(24):
    downbeat, gained = start + 1000 * bar, 12 * max(bar - 12, 0)
    report([f"AT back {downbeat} 80 0"])
    report([f"STRIKE surdo s1 {downbeat + ms} 0 0" for ms in (0, 500)]
           + [f"STRIKE caixa c1 {downbeat + 58 - gained + 125 * n} 100 0" for n in range(8)])

time.sleep(0.2)
for query in ["STATUS", "HEARS caixa", "DELAYS"]:
    say(query)
```

```
parade bar=26 planned=120
section caixa rushing at=100.0,0.0 tempo=121.4 sound=58 ahead=103 since_bar=16 since_at=100.0,0.0
section surdo in_time at=0.0,0.0 tempo=120.0 gain=0
began caixa bar=16 at=100.0,0.0
cue back
section surdo meters=100.0 sound=289 lands=384
truck back meters=20.0 sound=58 lands=153
truck back delay=0 echo=231 suggest=231 echo_then=0
```

## The protocol
Times are Unix milliseconds, delays are milliseconds, and positions are meters on a flat map, within 10 km of its origin. A name has up to 32 of `a-z`, `0-9`, `_` and `-`. A bar is two beats, and the first is bar 1.

### Sensors, over UDP
A datagram of up to 8,192 bytes begins with a line that has the HMAC-SHA-256 of the rest, in hex, under SENSOR_KEY. Each line after it is a report. Nothing is sent back, and it's safe to send a datagram twice. Sensors' clocks have to agree with each other to a few milliseconds, and with the server's to half a second.

| Report | Meaning |
|-|-|
| `STRIKE section sensor time x y` | A drum was struck. A sensor is on one drum, and a section may have many |
| `AT name time x y` | Where a truck is, or a section that isn't playing |

### The director and the crew, over TCP
Send `AUTH token`, and then one command on each line. The reply is `OK` or `ERR reason`, and a query's is `OK n` followed by n lines. A bad token, or a line that isn't a command, closes the connection.

| The director's command | Meaning |
|-|-|
| `SECTION name pattern` | Adds a section, or changes its rhythm. A pattern such as `x..x..x.\|x.x.x...` has 1 to 4 bars, each of the same 1 to 16 steps, and `x` is a stroke |
| `LEAD name` | The section that sets the beat, and that the trucks carry. At first it's the first section |
| `TRUCK name` | Adds a sound truck |
| `REMOVE name` | Removes a truck, or a section other than the lead |
| `BREAK name first last` | The section leaves its pattern for these bars. `*` is every section that there is now |
| `UNBREAK name` | Cancels its breaks, or with `*` everyone's. One that has begun ends in this bar, and the bars that have gone by stay excused |
| `FORM bars` | The song's length, from 1 to 1,000 bars. `FORM none` removes it and every part |
| `PART name first last pattern` | The section, or with `*` every one that there is now, plays this in those bars of each pass. `rest` in place of a pattern makes them a planned break |
| `UNPART name` | Removes its parts, or with `*` everyone's |
| `GOTO bar form_bar` | The parade's `bar`, or the `next`, is that bar of the song |
| `AIR celsius` | Sets the speed of sound. At first it's 25 |
| `START time tempo` | Gives the downbeat of bar 1, or `now`, and 40 to 240 beats a minute. It forgets what was played before |
| `TEMPO tempo` | Changes the tempo that the director wants |

| Anyone's command | Meaning |
|-|-|
| `STATUS` | Each section's state, and where a rush `began`. With a form, the first line ends like `pass=2 form_bar=5` |
| `HEARS section` | Its `cue`, and for each other section and truck, how long the `sound` takes and how long after its own beat that one `lands` |
| `DELAYS` | For each truck, the worst `echo` between it and the lead among the sections that follow it, the delay to `suggest`, and the `echo_then`. The line may end with `stale` |
| `DELAY truck ms` | Records the delay that the crew has set on a truck |
| `PLAN` | The commands that would set this parade up again. The time in its START is moved to keep the present count of bars, as after a TEMPO. Any GOTO comes right after it |
| `COUNTS` | What became of the sensors' reports (src/fate.stet) |

| A section's state | Meaning |
|-|-|
| `in_time`, `rushing`, `dragging` | Its verdict. `ahead` is how far it's ahead of where it should be, after allowing for its swing and for `sound`. The lead has `gain` instead, which is what it has gained on the director's tempo in four bars |
| `playing` | It has the beat, but no recent verdict, as in its first bars or while the lead is out |
| `finding` | It's due to play, and its beat is being looked for |
| `lost` | That has gone on for 12 bars, or up to 16 with a long pattern |
| `on_break` | It's in a planned break or a rest |

A position is stale when the time in its latest report is over 10 seconds before the server's clock. It's still used, but a truck's line in DELAYS then ends with the stale ones among that truck, the lead and the truck's followers, as in `stale=back,caixa`. So does a `no_listeners` line, but not a `no_position` one. A fresh report clears the mark, so a section on a break should send AT.

There's room for 64 sections, 64 trucks, 4,096 sensors, and 1,000 breaks and 64 parts in each section.

### The song's form
    SECTION tamborim x..x..x.|x.x.x...
    FORM 32
    PART tamborim 17 28 xxxxxxxx
    PART * 29 32 rest

The song repeats from the parade's bar 1, and each time through is a pass. A part counts from its `first` bar, is cut off after its `last`, and may have any number of steps that a pattern may. In other bars a section plays its SECTION pattern, counted from the top of the pass. A part with the same bars as another replaces it. A command is refused with `no_form`, `overlap`, `full`, or `bad_bars` for a bad length or a part that would lie outside the form, and then changes nothing.

SECTION and START keep the parts, and PLAN lists them. After START, FORM, PART and UNPART take effect at once, and a section that they change is found and judged afresh, as after SECTION.

A section that plays what's written keeps its beat and its verdict through each change, and so does everyone when the lead reaches one. One that misses a change is playing a wrong pattern. A rest follows every rule of a planned break, but UNBREAK leaves it alone. BREAK goes by the parade's bars, and overrides any part.

A beat is found across parts as short as one bar, and across rests of one or two. **After a longer rest, a section has to play for eight or nine bars to get a verdict,** or 12 with a pattern of four bars. It takes up to four more the first time, when its feel is learned. One that plays less than that between long rests may never get one.

**Strikes can't tell a new pattern's swing from a slip at the change.** So a section is taken to swing a point of the bar the same way in all its patterns, and a point that it hasn't struck before takes its swing from how it's first played. If it swings one pattern differently, that reads as a slip. If it slips by up to half a step just as it first plays a pattern whose points are all new, that's learned as swing, and `ahead` is that far out in that pattern from then on. Sending its SECTION again learns it all afresh.

**The form follows the parade's count of bars, also when that's corrected, so drummers who skip or repeat bars are then out of the form.** They're playing the wrong patterns, and resting in the wrong bars. That also goes for a rest that's held over half a bar too long, if no pattern can tell. A GOTO puts it right.

### When the song is cut or repeated
    GOTO next 25
    GOTO 41 17

The first says that the next bar is bar 25 of the song, and the second that the parade's bar 41 was its bar 17. The bar may be one that has gone by, the present one or the next. Either way it takes effect from the parade's next bar, which each section reaches by its own beat, and from there the song goes on as written. A section that has the beat, and plays what's now due, keeps its beat and its verdict. The count of bars and the BREAKs stay where they are.

STATUS's `form_bar` follows it, and `pass` is 1 plus (`bar` − `form_bar`) ÷ the form's length, to the nearest, with a half going up, and never below 1. It lasts until another GOTO, a START, or a FORM that changes the length or removes it. It's refused with `not_started`, `no_form`, or `bad_bars` for a `form_bar` outside the form or a `bar` below 1 or beyond the next, and then changes nothing. It's safe to send again: one with the same two bars as the latest, while that lasts, is `OK` and changes nothing.

**Send it within three bars if you can, and if it's late, name the bar where the drummers left the form.** Until then they're playing wrong patterns, which may get a section blamed or make the count slip, most of all if the lead has parts, rests or a pattern of several bars. Naming the bar has a section that was put whole bars out found again, and lets such a lead be found at the count that it had. With `next`, that section stays blamed until its next change, and the count stays as it is. If STATUS's `bar` has slipped and stays so, use `next`.

A GOTO that's a bar out leaves the sections that can tell `finding` or `lost`, until the right one is sent. **Left in force, a wrong one can still mislead the count,** as any wrong pattern for the lead can, and the sections still vote on the count when the lead comes in.

### When the sound's delay jumps
A DELAY, a change of cue or anything else may make a section's `sound` jump. The section is then in time on the new sound, and where it was. A pattern that repeats within the bar sounds the same a repeat later, so the section is taken to be at whichever of the two its strikes fit better, and on a tie the new sound. That's settled within 12 bars of the change, or of its coming back from a break, and it may be `finding` for some of them. It can take longer if the section waits more than two bars to move, or has a pattern of over two bars. Once it has sat on the new sound for 12 bars, it's measured from there.

A section that eases over by up to about 20 ms a bar is followed all the way. A quicker ease may be too fast to follow. The section is then `finding` for a while, and is placed within 12 bars of arriving, if it sits on the new sound by about nine bars after the jump.

**A drift toward the new sound looks like easing over, so it isn't reported until it's 40 ms past that sound.** A section anywhere between its old place and the new sound is in time, even if it was drifting before. With a pattern that repeats within the bar, a quick drift the other way, just after a jump, is taken for a move onto the new sound if it fits better there than where it was.

**When the jump is close to a whole number of steps, the two places can't be told apart,** so `lands` may be out by whole steps, and a later drift may be misread. Close is within 5 ms for exact playing, and about 20 ms for human playing, for a quick ease, or for swung playing before its feel is learned. At 120 beats a minute, a step of `xxxxxxxx` is 125 ms.

### When the server hears late of a sound
A truck may first report after the start, or its DELAY be recorded late. A section that has been playing to that sound all along then has its feel learned again, so it may follow the next delay, and is measured from there. An error of up to 20 ms stays in its feel.

**A section that keeps its place through a real jump sounds just the same, so it's given whichever feel is smaller, and keeps the other until it next follows a sound.** One with a large steady offset, which the wrong sound happened to cancel, is left with the wrong feel. One with such an offset and an even pattern, which sits through a real jump and leaps at the next, may be placed by the wrong one. Sending its SECTION again learns it afresh.

### When the tempo changes
A section's steady offset may keep its share of a step, or its length in milliseconds, and it's in time anywhere between the two. After ten bars at a new tempo, it's measured from where it has sat. **A drift during the change is taken for swing as far as swing could have stretched that way.**

Only the gap between a section and the lead can be heard, so offsets that cancel each other aren't allowed for. That's a lead that swings beside a section that's late by a fixed time, or a section that watches the conductor and whose swing puts it within 2 ms of its sound. A large change of tempo can get either blamed.

### When a section snaps back in time
A pattern that repeats within the bar sounds the same a repeat later, so a section that snaps back from a drift may seem to be whole repeats out. Once its `ahead` has stayed within 20 ms of the same whole number of repeats for eight bars, it's counted that many repeats over. It's then `in_time`, and `lands` and any later drift are measured from there. That shows within 16 bars of its getting there. A drift that passes through sooner keeps its verdict, and so does one that an earlier part showed to be real.

**So a real drift that stops at a whole repeat is called in time.** At 120 beats a minute, that's 125 ms for `xxxxxxxx` and 250 for `x.x.x.x.`. So is one that's slow enough to spend eight bars there, which is 5 ms a bar or less.

### When the lead comes in
At the start and after a break, the lead's pattern also fits any whole number of its repeats earlier or later. It's put at the place that leaves the most other sections in time, and on a tie the nearest. The sections that come in with it, or within four bars, decide that once, within 20 bars, unless a change in the form later shows what none of them could tell. Until then they may be `finding` or `playing`. The parade's count of bars follows the choice, so nobody is blamed when everyone comes back late together, or START is a little off.

**If most of the sections that could tell come in wrong by the same amount, they're believed.** That may be a single section. One can tell if it doesn't sound the same a repeat of the lead's later, so `xxxxxxxx` can't with a lead of `x...x...`. At the start nobody has a feel yet, so a count that leaves them all where sound and swing could put them stands, and `lands` may be out by the lead's repeats.

### While the lead is out
During the lead's break, or while its sensors are silent, nobody gets a verdict, and the bars are counted by what most of the others play. One that drifts meanwhile is named when the lead is back.

**If those that play on are evenly split, the side that the lead comes back with kept time.** If it fits both, because they're within 20 ms of a whole number of its repeats apart, it's the side that's nearer to the lead's old beat. That may be the wrong one if the tempo has changed. A section that plays on alone is always believed, and so are most of them if they drift together.

A section whose sound changes meanwhile, or just before, may stay or move onto it, and the lead's return says which it did. **If the tempo changes too, easing over sounds just like that change,** so a lead that repeats within the bar may be put whole repeats out.

## How it works
**route.stet** says which bar of the song is due, and **score.stet** says which stroke of which pattern is due where. **search.stet** finds a section's beat and swing, with **changes.stet** for a form, and **track.stet** then matches strikes and follows the tempo. **acoustics.stet** works out when the lead's sound reaches each section. **judging.stet** sets each finished bar beside the lead's, and **drift.stet** gives the verdict. After a jump in the delay, **jump.stet** checks that a section is being tracked at the right place, **rest.stet** notices one that has come to rest whole repeats out, and **stretch.stet** allows for swing at a new tempo. **counting.stet** has the others correct the lead's count, by a vote that **poll.stet** keeps, and **carriers.stet** says where its beat is while it's out. **parade.stet** holds the state, which **datagrams.stet** and **talk.stet** change.

## How sure it is
**The proofs don't show that a verdict is right.** They start from *readings*. A reading is the server's estimate of how long after the lead's downbeat a section's came, in one bar. Making readings is only tested: that's finding and following the beat, taking out swing and what a new tempo does to it, and putting each strike at the right step and bar. So are keeping the parade's count of bars, also while the lead is out, working out the sound's delay, and putting the replies together. REVIEWS.md has cases in which a reading or the count goes wrong.

These are proved. A section's *feel* is how long after the sound it plays, as learned from its first three readings. Its *place* is how long after the lead it has been playing in time. A feel may be learned again, after a jump or at a new tempo. When that happens, and what's learned, are only tested, so the first two rules are proved for as long as a section goes by one feel.
- **Swing.** However the sound's delay changes, a section is never said to drift if its readings stay within 20 ms of one distance from the sound, or within 5 ms of one distance from the lead. Its first three have to be ones that sound and swing explain. If it follows the sound, they also have to be no nearer to a sound from before a jump.
- **Sound.** Once its feel is learned, a section is in time anywhere from its place to the sound. `ahead` is exactly how far it's outside those, and over 40 ms is rushing or dragging. Its place moves only toward the sound. It keeps within 20 ms of as far as the section has followed, and gets there within ten verdicts in a row that find it right on the sound. Two cases are only tested: a section that a jump finds on the sound from before it may be measured from there, and a place is carried over to a new lead.
- **Learning a feel again.** After a jump, that never gets a section blamed for keeping within 5 ms of its place. If it had one feel, which fitted the old sound, it still has that one. With two, it's in time within 20 ms of the sound by either.
- **Playing before the lead.** However short the delay gets, it excuses no playing before the lead beyond what swing could explain, except in a section that a change of lead left there. That allowance is wide. It's half a step of each of their patterns, or 125 ms if both have eight steps at 120 beats a minute, so a section that's that early from the start may be called in time. It grows if the feel is learned again at a slower tempo.
- **The lead's tempo.** The lead begins to drift just when a `gain` that's read passes 40 ms either way. Which gains are read is only tested, and a lead that rests every few bars may get no verdict.
- **Waiting for a verdict.** A section other than the lead skips readings only after a jump. At most 12 go by between verdicts, or 15 before the first, however many jumps there are. That it gets readings at all, and that they wait no more than 20 bars for the lead's count, are only tested.
- **Breaks and rests.** A section is never `lost` in a planned break or a rest, or in the 12 bars after it. Its bars are counted by its own beat, or else by the parade's, as late as it should play. The bars that have gone by stay excused after an UNBREAK, a GOTO, or a change of parts or form. UNBREAK excuses no other bars, and changes no rest. Working out which bars the parts make rests is only tested.
- **Playing in a break.** While a section has the beat, a strike in a break or a rest isn't matched, and doesn't count as a stray. A search for the beat reads none from a break either, but for the last half step, where the next stroke may come early. That a search skips rests is only tested.
- **Changes of pattern.** Only a director's command has a section judged afresh. Following its strikes and finding its beat leave its feel and its verdict alone, so the rules above hold across every change. That the readings themselves don't move at a change is only tested.
- **Parts.** A part that lies within the form is refused just if it partly overlaps another or would be the 65th, and replaces only one with the same bars. Checking that it lies within the form is only tested.
- **GOTO.** The one that's in force is accepted again, and changes nothing at all. Any other is refused just for the reasons above, and then changes nothing. It changes the song's bar and the rests in no bar before the next, and from there the song's bar goes by it alone. `pass` is rounded as above, and the GOTO that's worked out for PLAN means the same bar of the song. That a START or a FORM ends it is only tested.
- **GOTO and the count.** At the moment that it's sent, a GOTO changes no BREAK, feel or verdict, and leaves the count of bars alone. **That they stay right afterwards isn't proved.** It may move or drop a section's beat, and the next strikes can then change a verdict or the count.
- **Each strike matches once.** A sensor's strike is taken only once, however often it's sent, and a repeat doesn't count toward a position. It's matched to one stroke at most, whether the beat is being followed or searched for, and no later search reads it again until a START. Correcting a count moves the matched strikes together, and neither adds one nor leaves one behind. That a sensor's strikes are remembered until a START or a REMOVE is only tested.
- **The lead's count.** No count has more votes than the one that wins, and each one that's listed before it does worse. Listing them from the nearest, working out who votes for which, and moving the parade there are only tested.
- **Delays.** A suggested delay is never negative, and no other delay leaves a shorter echo, given the travel times. A section's cue is the nearest of the lead and the trucks, and a truck's followers are just those whose cue it is.
- **Stale positions.** A report keeps a position fresh until 10 seconds after its time and no longer, in whatever order reports come. Picking out the reports that count, by dropping repeats and old ones, is only tested.
- **Access.** A connection has the role that its token is named for, and only the director can have the director's commands carried out. A report is recorded only if its datagram's first line is the HMAC of all the rest, and every such datagram that's received is read. Stet's libraries compare the tokens and HMACs, which is only tested here, as is reading the secrets at startup.

The rest is only tested, mostly on simulated parades with swing, human timing, and lost and reordered datagrams. It hasn't heard real drums. In those simulations:
- Patterns of eight steps a bar held up to 12 ms of timing error (as a standard deviation), and those of sixteen up to 8 ms. Looser playing gets gaps and an occasional false verdict.
- A section's drummers are tracked as one. It held with them playing 60 ms apart from first to last, as they might over 20 meters, and was lost at times with 90 ms. Enter a longer section as two.
- Sections that drifted by 50 to 130 ms and snapped back were all in time 16 bars later, with samba swing and 6 ms of error. With 10 ms of error, or swing of up to a quarter of a step either way, up to about 3% weren't. An even pattern that went on rushing by about a step through a short break was taken to be back in time.
- Parades that started, or came back from a break, up to 900 ms late or early as one were never blamed or miscounted in 12,000 trials of exact playing. With samba swing and 3 ms of error, one in 2,000 got a false verdict or a wrong count of bars, all after breaks of one or two bars. A sparse or long pattern is slower to find, and may be `lost` for a while first.
- From 120 beats a minute, a parade that leapt to a TEMPO of 75 to 200 was found there, though a section could get a false verdict on the way. A leap to about half the tempo is only seen after a break of four bars.
- After a jump of up to 400 ms, with 6 ms of error, up to 0.4% of the sections that stayed, leapt or eased over got a false verdict, and up to about 4% ended with `lands` out. With exact playing, up to 0.2% got one.
- Of the sections that drifted away from the new sound just after a jump, 0.3% were missed if they went 80 ms in eight bars, and a quarter if they went 60 ms in two.
- In 48,000 random arrangements, played exactly, nobody was blamed. With samba swing, 5 ms of error and 3% of strikes lost, about one in 3,000 got a false verdict. A steady rush was misread in up to 0.3%, among frequent short rests. Such rests also leave gaps between verdicts, most of all beside a pattern with silent bars.
- When such an arrangement started, or came back from a rest, up to 600 ms late or early as one, up to 0.8% got a false verdict, and about 1% were `lost` for a while. Most of the false verdicts mixed triplets with even steps, where a miscount passes for feel until a change shows it.
- A section that missed a change was blamed in up to 2%, since a wrong pattern may sound like the right one played early or late.
- In 20,000 random arrangements with a GOTO that came on time, half of them with samba swing and 4 ms of error, nobody was blamed and the count never moved. When it named a bar and came up to three bars late, fewer than one in 1,000 got a false verdict. Twenty bars late, the count had already slipped in 8%, and about 1% were still wrong 40 bars on, or 2.5% with `next`.
- A GOTO that nobody followed, left for 20 bars, got someone blamed in 6%. It moved the count in 1.4%, or in 5% with rests.
- When one of three sections drifted by 70 to 600 ms while the lead was out, it was named and the count held in all of 24,000 parades, half of them with samba swing and 4 ms of error. That leaves out a drift that stops at whole repeats. When it was one of two, that held at a steady tempo, and failed in about 2% if the tempo changed too. A section that leaps by the lead's repeat just as the lead comes back may be believed, if no other pattern can tell.
- When the sound changed around the lead's break, none of 110,000 exact parades at a steady tempo ended wrong, and about one in 10,000 did if the lead's sensor was out instead. With samba swing and 4 ms of error it was about 0.3%, and with a change of tempo about 1%, nearly all behind a lead that repeats within the bar.
- When the server heard late of a truck or its delay, and the suggested delay was set from bar 14 on, none of 160,000 sections whose patterns don't repeat within the bar was misread by over 40 ms. About 1.5% of the others were, most of them swung.
- Steady offsets of up to a third of a step stayed in time through changes between 80 and 150 beats a minute in 30 bars. A tempo that doubles or halves that quickly isn't followed, so sections are `finding` on the way.

test/run.stet plays the largest parade through the built server, which is 35,000 strikes a second, with no form and then with 64 parts in each section. On one core it took over 200,000 a second either way, in 28 MB. It's then played with a GOTO in each bar, at about the same speed.
