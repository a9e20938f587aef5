# Notes

## Open questions about the spec
- **Ahead of what?** The spec names no reference. The director picks a lead section, whose sound the trucks carry. The others are judged against the lead, and the lead against the director's tempo.
- **What would "help"?** A suggested delay makes a truck's sound arrive with the lead's own, which removes the echo. It doesn't try to make the whole parade strike at one instant.
- **Must anything survive a restart?** The spec doesn't say so, and nothing does. The director sends the plan again.

## Rules that must always hold
1. Our steady swing is never reported as drift.
2. A planned break never counts as losing the beat.
3. Each strike matches at most one place in the pattern, however often the network delivers it.
4. A suggested loudspeaker delay is never negative.
5. We aren't blamed for the time that sound takes to reach us, and it doesn't hide our rushing.
6. Only the director changes the plan, and only our own sensors report strikes.
