# Is the Parade in Time
A server that tracks the beat of each section of a samba parade, and tells rushing from the delay of traveling sound.
