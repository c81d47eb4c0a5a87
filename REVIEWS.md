# Reviews

## 2027-01-09, after spare collars (339c380)
Five bugs, of which the first three give "0 to fetch" when horses need fetching. No lost data, panic
or way in for a stranger was found.

### What was tried
All of it was with the built server.
- 12,000 drawn bands with a known truth: tight or in a line, with wild and lost positions, leavers,
  dead collars, and spares on other schedules. One wild or lost position made no stray in any.
- 1,000 horses, splitting, scattering and losing positions. REPORT took 2 to 3 seconds.
- Names in Cyrillic and Mongolian script, odd numbers and times, lines cut short, wrong tokens,
  short signatures, empty and huge datagrams, 500 idle callers, and 16 `REPLACE`s at once.
- Kills, failing writes, a second server on the same data, and data that's linked, deleted while in
  use, damaged or cut short.

Not tried: a power failure, and running for days, so the ten-minute survey was only read.

### Bugs
Each begins with a new server and `CAMP 47.00 106.00`. Collars c1 to c5 are on Bor, Khar, Saaral,
Zeerd and Kheer. They report at the same times, every 6 hours from 247 hours ago to 1 hour ago, from
47.0000 106.1000, unless it says otherwise.

**1. A band that's 40 km out isn't fetched if its horses are a little over 1 km apart.**
- Input: from 49 hours ago, all five are at 47.3600 106.1000. In the last round, 1 hour ago, they
  graze 1.2 km apart, at longitudes 106.1000, 106.1160, 106.1320, 106.1480 and 106.1640.
- Right: 5 to fetch, named as outside their range, as they are before that round. SPEC.md has the
  report name bands that leave their range. These are companions that have kept together by the
  2 km of rule 8, and none has come nearer home. No accepted limit covers it.
- It gave "5 of 5 horses heard, 0 to fetch." and five "Alone:" lines, with nothing on their range or
  where to begin. A pair does the same. So does a band that's strung out like this as it heads away,
  at latitudes 47.12, 47.24 and 47.36 in the last three rounds. At 0.9 km apart, that one is named.

**2. A stray stops being named when another horse's spare collar first reports.**
- Input: only c1 to c4. Zeerd's last position is 103 hours ago. From 49 hours ago Bor is at
  47.2000 106.1000. REPORT has "Stray: Bor, 22 km north of band 1". Send `REPLACE c4 c9`, and then a
  round timed 90 seconds later: c1 from 47.2000 106.1000, and c2, c3 and c9 from 47.0000 106.1000.
- Right: Bor is still a stray. It has ten positions away, and the band that it left has only grown.
  It's a stray whether Zeerd's new position is true or wild. By NOTES.md, a stray stops being one
  with a position among its companions.
- It gave "4 of 4 horses heard, 0 to fetch." and "Alone: Bor". Bor is named again at the next round.
  The same happens with no `REPLACE`, if c4 comes back by itself, and among five horses if two
  collars come back. With eight horses, of which three are strays 4 km off, one collar that comes
  back leaves just the line "8 of 8 horses heard, 0 to fetch."

**3. One wild position hides a long-standing stray for days.**
- Input: the positions begin 715 hours ago. From 433 hours ago Bor is at 47.2000 106.1000, but for
  one wild position at the band, 49 hours ago. Which position does it depends on the clock, so try
  each from 49 to 79 hours ago. It also happens if they begin 319 hours ago and Bor leaves at 241.
- Right: Bor is a stray, as it is without that position. NOTES.md says that a wild position hides a
  stray "for some hours", and that a lone horse keeps its companions for about four weeks.
- It gave "5 of 5 horses heard, 0 to fetch." and "Alone: Bor", after eight more true positions.

**4. The search radius doesn't allow for a band that's traveling.**
- Input: the rounds run from 245 hours ago to 5 hours ago. All five are at latitude 47.2000 in the
  last round but one, and at 47.4000 in the last.
- Right: a wider radius than for a band at rest. NOTES.md allows "more if they were traveling", and
  says that the search radius is the same allowance. At its pace this band is 18 km further on.
- It gave "5 h ago. Had come 22 km north in 6 h. Search 6 km around.", as for a band at rest.

**5. `REPLACE` changes which half of an even split keeps the band's number.** This does little harm.
- Input: only c1 to c4. Send the positions up to 13 hours ago, and ask for BANDS. In the last two
  rounds, Saaral and Zeerd are at 47.2000 106.1000. Send `REPLACE c1 c8`, `REPLACE c2 c9` and BANDS.
- Right: "Band 1: Bor, Khar", as without the spares. NOTES.md says that a tie over bands goes by the
  collar that each horse was added with.
- It gave "Band 1: Saaral, Zeerd" and "Band 2: Bor, Khar".

### For the owner to decide
These follow the rules as written, but could hurt. Each was seen.
- **One new collar can hide a whole band that's out.** Four horses with a month of positions were
  "Staying out", 33 km off, after six days away. With a fifth that was collared 18 hours before they
  left, REPORT was just "5 of 5 horses heard, 0 to fetch."
- **Nothing says that the range isn't known yet.** With five days of positions, a band that had run
  36 km gave that same one line. "Still learning" had already gone.
- **A band that grazes 1 km toward home isn't fetched.** At 39 km out it was "Coming back", with
  "0 to fetch".
- **A collar that falls off and goes on reporting costs the horse its companions.** After 19 days of
  that and two with its band, a horse that ran 22 km was only "Alone". `REPLACE` keeps those
  positions, so a spare won't help.
- **Two dead collars in a line make strays of horses that haven't moved.** Five horses stood 800 m
  apart. Once the third and fourth had been silent for 61 hours, the fifth was to be fetched.
- **A spare's first true position can be called wrong.** After a collar that sent impossible ones,
  the horse stayed unheard, with "That looks wrong" beside the good position.
- **A spare's positions from before the `REPLACE` are refused,** which is NOTES.md's open question.
  That includes one timed in the same second. The old collar's late positions are refused too.
- **An old collar can give its horse positions from when it was off.** After `REPLACE c1 c9`,
  `REMOVE c9` and `ADD c1 Bor`, a position that c1 took in between got `OK`. Rule 9 may mean not to.
- **A data file that's cut short loses positions that got `OK`.** With half of it gone, the server
  started with three-day-old positions, and only logged a torn end. A changed byte stops it.
