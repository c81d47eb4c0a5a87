# Reviews

## 2027-01-09, after spare collars (339c380)
Five bugs, of which the first three give "0 to fetch" when horses need fetching. No lost data, panic
or way in for a stranger was found.

### What was tried
All of it was with the built server.
- 12,000 drawn bands with a known truth: tight or in a line, with wild and lost positions, leavers,
  dead collars, and spares on other schedules. One wild or lost position made no stray in any.
- 1,000 horses, splitting, scattering and losing positions. REPORT took 2 to 3 seconds.
- Names in Cyrillic and Mongolian script, odd numbers and times, lines cut short, wrong tokens,
  short signatures, empty and huge datagrams, 500 idle callers, and 16 `REPLACE`s at once.
- Kills, failing writes, a second server on the same data, and data that's linked, deleted while in
  use, damaged or cut short.

Not tried: a power failure, and running for days, so the ten-minute survey was only read.

### Bugs
Each begins with a new server and `CAMP 47.00 106.00`. Collars c1 to c5 are on Bor, Khar, Saaral,
Zeerd and Kheer. They report at the same times, every 6 hours from 247 hours ago to 1 hour ago, from
47.0000 106.1000, unless it says otherwise.

**1. A band that's 40 km out isn't fetched if its horses are a little over 1 km apart.**
- Input: from 49 hours ago, all five are at 47.3600 106.1000. In the last round, 1 hour ago, they
  graze 1.2 km apart, at longitudes 106.1000, 106.1160, 106.1320, 106.1480 and 106.1640.
- Right: 5 to fetch, named as outside their range, as they are before that round. SPEC.md has the
  report name bands that leave their range. These are companions that have kept together by the
  2 km of rule 8, and none has come nearer home. No accepted limit covers it.
- It gave "5 of 5 horses heard, 0 to fetch." and five "Alone:" lines, with nothing on their range or
  where to begin. A pair does the same. So does a band that's strung out like this as it heads away,
  at latitudes 47.12, 47.24 and 47.36 in the last three rounds. At 0.9 km apart, that one is named.

**2. A stray stops being named when another horse's spare collar first reports.**
- Input: only c1 to c4. Zeerd's last position is 103 hours ago. From 49 hours ago Bor is at
  47.2000 106.1000. REPORT has "Stray: Bor, 22 km north of band 1". Send `REPLACE c4 c9`, and then a
  round timed 90 seconds later: c1 from 47.2000 106.1000, and c2, c3 and c9 from 47.0000 106.1000.
- Right: Bor is still a stray. It has ten positions away, and the band that it left has only grown.
  It's a stray whether Zeerd's new position is true or wild. By NOTES.md, a stray stops being one
  with a position among its companions.
- It gave "4 of 4 horses heard, 0 to fetch." and "Alone: Bor". Bor is named again at the next round.
  The same happens with no `REPLACE`, if c4 comes back by itself, and among five horses if two
  collars come back. With eight horses, of which three are strays 4 km off, one collar that comes
  back leaves just the line "8 of 8 horses heard, 0 to fetch."

**3. One wild position hides a long-standing stray for days.**
- Input: the positions begin 715 hours ago. From 433 hours ago Bor is at 47.2000 106.1000, but for
  one wild position at the band, 49 hours ago. Which position does it depends on the clock, so try
  each from 49 to 79 hours ago. It also happens if they begin 319 hours ago and Bor leaves at 241.
- Right: Bor is a stray, as it is without that position. NOTES.md says that a wild position hides a
  stray "for some hours", and that a lone horse keeps its companions for about four weeks.
- It gave "5 of 5 horses heard, 0 to fetch." and "Alone: Bor", after eight more true positions.

**4. The search radius doesn't allow for a band that's traveling.**
- Input: the rounds run from 245 hours ago to 5 hours ago. All five are at latitude 47.2000 in the
  last round but one, and at 47.4000 in the last.
- Right: a wider radius than for a band at rest. NOTES.md allows "more if they were traveling", and
  says that the search radius is the same allowance. At its pace this band is 18 km further on.
- It gave "5 h ago. Had come 22 km north in 6 h. Search 6 km around.", as for a band at rest.

**5. `REPLACE` changes which half of an even split keeps the band's number.** This does little harm.
- Input: only c1 to c4. Send the positions up to 13 hours ago, and ask for BANDS. In the last two
  rounds, Saaral and Zeerd are at 47.2000 106.1000. Send `REPLACE c1 c8`, `REPLACE c2 c9` and BANDS.
- Right: "Band 1: Bor, Khar", as without the spares. NOTES.md says that a tie over bands goes by the
  collar that each horse was added with.
- It gave "Band 1: Saaral, Zeerd" and "Band 2: Bor, Khar".

### For the owner to decide
These follow the rules as written, but could hurt. Each was seen.
- **One new collar can hide a whole band that's out.** Four horses with a month of positions were
  "Staying out", 33 km off, after six days away. With a fifth that was collared 18 hours before they
  left, REPORT was just "5 of 5 horses heard, 0 to fetch."
- **Nothing says that the range isn't known yet.** With five days of positions, a band that had run
  36 km gave that same one line. "Still learning" had already gone.
- **A band that grazes 1 km toward home isn't fetched.** At 39 km out it was "Coming back", with
  "0 to fetch".
- **A collar that falls off and goes on reporting costs the horse its companions.** After 19 days of
  that and two with its band, a horse that ran 22 km was only "Alone". `REPLACE` keeps those
  positions, so a spare won't help.
- **Two dead collars in a line make strays of horses that haven't moved.** Five horses stood 800 m
  apart. Once the third and fourth had been silent for 61 hours, the fifth was to be fetched.
- **A spare's first true position can be called wrong.** After a collar that sent impossible ones,
  the horse stayed unheard, with "That looks wrong" beside the good position.
- **A spare's positions from before the `REPLACE` are refused,** which is NOTES.md's open question.
  That includes one timed in the same second. The old collar's late positions are refused too.
- **An old collar can give its horse positions from when it was off.** After `REPLACE c1 c9`,
  `REMOVE c9` and `ADD c1 Bor`, a position that c1 took in between got `OK`. Rule 9 may mean not to.
- **A data file that's cut short loses positions that got `OK`.** With half of it gone, the server
  started with three-day-old positions, and only logged a torn end. A changed byte stops it.

## 2027-01-09, a second look at the same code (c89a84f)
Five more bugs. The first gives "0 to fetch" for a band that's 40 km out, and the third breaks
rule 1. No lost data, panic or slow answer was found.

### What was tried
It was with the built server, but for the 70 days.
- Bands that leave or come home as some of their collars go quiet, newly collared horses, riding
  horses, a moved camp, and HISTORY while a round is still arriving.
- 2,880 drawn bands with 3 to 10 days of positions, each with and without one wild one. In 19 it
  made a stray (bug 3). Rule 8 held in 2,160 whose collars were up to 5 minutes apart. No stray was
  named in 10,800 tight bands that traveled and turned, with up to a quarter of the positions lost.
- 70 simulated days with a power failure after each round, and the ten-minute survey in real time.
- Data from three earlier builds. It was all kept, and those builds then refused to open it.
- 1,000 horses that scatter or spread out with up to half of their positions lost, where REPORT took
  a second. Also CRLF, half-closed connections, and secrets with commas, spaces or Cyrillic.

### Bugs
The setup is that of the review above. Collars c6 to c9, where they're used, are on Alag, Sharga,
Khul and Tsagaan.

**1. Collars that have gone quiet outvote those that show where the band is now.**
- Input: c3 to c5 send nothing after 19 hours ago. In the last three rounds, c1 and c2 are at
  latitudes 47.12, 47.24 and 47.36.
- Right: "Heading out", 40 km from usual ground. That's the answer if the three go on reporting, and
  also if they stopped a round sooner. Two collars agree three times over, and BANDS itself puts all
  five at 47.3600, so by NOTES.md most of the band is out.
- It gave just "5 of 5 horses heard, 0 to fetch." So does a band of four that has run 22 km, if two
  of its collars lose the last round.
- The other way round: all five are at latitude 47.36 from 49 to 19 hours ago. Then only c1 and c2
  report, from 47.18, 47.00 and 47.00. It gave 5 to fetch, "Staying out", and "40 km from its usual
  ground, at 47.0000,106.1000", which is the middle of that ground.

**2. Newly collared horses don't count for their side, so the wrong side is fetched.**
- Input: c1 to c7, of which c6 and c7 first report 43 hours ago. In the last three rounds, c1 to c3
  are at 47.0000 106.1600.
- Right: the four that stayed aren't strays. By NOTES.md a stray's own side has fewer horses, and a
  horse adds to a band's size from its second position there. These two have eight each.
- It gave "Stray: Zeerd, Kheer", though BANDS has them in a band of four, and didn't name the three
  that left. If c6 and c7 report from the start, it names just those three.
- An even split does it too. With only c1 to c4, c4 new, and c1 and c2 leaving, Saaral is a stray.

**3. One wild position, days old, declares a stray.**
- Input: only c1 to c4, and c4 first reports 97 hours ago. In the last two rounds, c1 and c2 are at
  47.0000 106.1600. One of c4's positions is wild, at 47.0300 106.1000. Which one does it depends on
  the clock, so try each. At 15:50 UTC it was that of 91, 49 or 37 hours ago.
- Right: 0 to fetch, as without the wild position. It's an even split, and SPEC.md and rule 1 say
  that one wild position never declares a stray. No accepted limit covers it.
- It gave "Stray: Saaral, 5 km west of band 1". Saaral hasn't moved, and its own collar is sound.
  It also happens when all the collars are four days old, and then named up to three horses.

**4. "Had come" is taken from a wild position, and can point the wrong way.**
- Input: from 49 hours ago Bor is at 47.2000 106.1000, but for one wild position 7 hours ago, at
  47.5000 106.1000.
- Right: no "Had come", as without that position. Bor's other eight show it standing still.
- It gave "Had come 33 km south in 6 h", in the line that says where to begin. That reads as a horse
  that's on its way home, and nothing says that it may be wrong.

**5. A lost or late position puts a split and a reunion that never happened in HISTORY.**
- Input: the five stand still, 800 m apart, at longitudes 106.1000, 106.1105, 106.1210, 106.1315 and
  106.1420. Saaral's position of 7 hours ago is lost. Ask for BANDS after each of the last three
  rounds.
- Right: one band throughout. README.md and NOTES.md allow a wide band to fall into pieces only with
  collars on their own hours, and these report at the same second.
- It gave "Band 2: Zeerd, Kheer", and HISTORY keeps a split and a reunion. The same happens if that
  position just arrives after a BANDS.
- It also happens to tight bands. With c6 to c9 living at 47.2000 106.1000, Alag alone moves to
  band 1 in the last round. Send BANDS before that round, and again before c7 to c9 have arrived.
  All nine are band 1, HISTORY keeps "Band 2 joined band 1", and the three that never moved come
  back as band 3.

### For the owner to decide
These follow the rules as written, but could hurt. Each was seen.
- **A band that runs back to the old camp isn't named.** A week after a move of 50 km, the whole
  band went back, and REPORT was just "5 of 5 horses heard, 0 to fetch."
- **Nor is a band that runs off to the same place twice.** One stay of two days, 40 km out and three
  weeks before, had made it usual ground.
- **One good collar can't speak for its band.** A pair ran 40 km, and one of them sent three
  positions on the way. With the other quiet for 19 hours, REPORT was one line, and BANDS had both
  at home. With it unheard, the first was "Alone", and the search began at home. In a band of three
  with two quiet, the search began 40 km short of the latest position, which no line gave.
- **An unheard horse drops out of REPORT when it's heard far away.** After three days of silence it
  sent one position from 40 km off. REPORT was then one line, and BANDS had it at home in its band.
- **Riding horses learn the wrong companions.** After 19 days at the camp and two with its band, a
  horse that ran 22 km was only "Alone". `KEEP camp` doesn't prevent that. Two from different bands
  that had spent those days together were both strays once each was back with its own.
- **A stray that spends a day with another band stops being one.** After 18 days away it was only
  "Alone". Without that visit it was named.
- **A spare that's put on after 30 days of silence brings back the ticket's complaint.** The horse
  ran 20 km the next day, and was only "Alone", with "0 to fetch".
