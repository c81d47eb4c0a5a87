# Notes

## Rules that must always hold
Families should set their collars to report together. Rules 1, 7, 17 and 18 hold within the limits
that README.md gives.

1. One wild position never declares a stray, whichever horse's collar sent it. In a band that has
   kept together, however widely it's spread, nor does one lost position.
2. Every recently heard horse is in exactly one band, or is listed alone.
3. A horse whose last possible position is over 24 hours old is reported as unheard, with its last
   position and its age, and never as a stray.
4. A position that arrives late or twice never replaces a newer one, and never counts twice.
5. A position that the server has acknowledged survives a crash.
6. Only our gateway can report positions, and only our family can see where the horses are.
7. Horses that really leave a band, however widely it's spread, are named as strays at their second
   position away, as far as the rules below can tell that they've left.
8. With collars that report together and lose nothing, a horse within 2 km of its band is no stray,
   and one that goes over 2 km from every other horse is named at its second position, if it has
   left a companion that counts (see "Pastures").
9. A horse never gets positions from before a collar was moved to it. A spare's positions from
   before the `REPLACE` never count, even if no other horse has worn it.
10. A kept, heard horse whose last two possible positions are outside its pasture is named as loose,
    exactly once. No other horse is.
11. One wild position never makes a horse that stays on its pasture loose.
12. Keeping horses never makes a stray of one that otherwise wouldn't be.
13. A change to the pastures that got `OK` survives a crash, and a refused one changes nothing.
14. A horse whose collar is replaced keeps every position that it had, and its pasture. No other
    horse's are changed.
15. After a crash, that horse wears exactly one of the two collars. It's the new one if `REPLACE`
    got `OK`. A refused one changes nothing.
16. Collars that have gone quiet never outvote two later ones on whether a band is out.
17. A free, heard horse that stays outside its range isn't left as just "Alone". One wild position
    never makes a lone horse out.
18. One wild position, however old, never makes a stray in an even split of a band that had kept
    together. Nor does a new collar.

## Other rules
- One server serves one family. The messages are in English, and names can be in any script.
- A change may become the new normal after about two weeks. A band that stays out then has a new
  range, and strays that keep together or join another band have new companions. They're no longer
  named. With new collars it's sooner: about as long as they had reported before the change.

### Positions and bands
- A position is impossible if no horse could reach it, at 20 km/h, from the two before it or the two
  after it. It's kept but not used, so a collar that sends only those is as good as silent. An
  unheard horse whose last position is one is shown with both.
- A collar that recovers from two or more impossible positions is believed from its second good one.
- If none of a collar's positions is possible, they're all used.
- Horses are together within 1 km at one time. Between positions they're allowed 3 km/h for 80
  minutes and 300 m an hour after that, and more if they were traveling. The search radius is the
  same allowance. So unless the collars report at the same time, a horse or a band within about 6 km
  of another may be taken to be with it.
- A position that leaps beyond that allowance, to where no other horse is, moves the horse out of
  its band only when the next one arrives.
- A band has at least two horses. In a split the larger part keeps the number, and in a reunion the
  smaller part loses its own. Sizes go by the collars that have reported so far, so when they don't
  report together, the smaller part may end up with the number.
- Bands are followed every ten minutes and whenever the family asks. HISTORY gives the time when a
  change was noticed, and the horses that showed it first. Old positions that arrive late add no
  history.
- A position that's wrong by a few kilometers, or two bands that pass close by, can put a brief
  split in HISTORY.

### Strays
- The bands are noted once a day, at an hour that moves round the clock in eight days. A horse's
  companions are those in its band on at least three of the last 30 days, and on most of those when
  both were heard. The days since it was last in a band don't count. Here a horse links the two on
  each side of it even if its position is some hours older than theirs, allowing for the pace at
  which they've lately moved.
- Two horses that aren't companions are unrelated if they were apart on three of those days.
  Otherwise they're newcomers to each other, as when one has a new collar.
- A stray has parted from a side that has more of its heard companions than its own side has horses,
  or from all of them if it's by itself. So an even split has no strays, and when a pair parts both
  are. A horse adds to a band's size from its second position there.
- Its own side has its companions and newcomers, but no unrelated horse. A newcomer is never a
  companion that it has left.
- A heard newcomer counts for a side from its second position there: at all but one of its last
  three, it was within 2 km of a horse of that side, plus the allowance between positions. By rule
  18 the other one may be wild. So a collar that has sent just two counts if either is there, and so
  does a newcomer that follows one round behind.
- The side that it left may be several bands and lone horses, if companions link them. Such a link
  has to be within 2 km at both of the last two rounds, and to have changed by no more than 1 km.
- A horse hasn't parted from a companion if, at either of its last two positions, a chain of horses
  linked the two, each within 2 km of the next, plus the allowance between positions. It may be
  listed alone meanwhile. An unrelated band that grazes between them is no link, but a lone horse
  can be one.
- A horse's second position away may not count until its companions have reported after it.
- A horse with no position at that time is taken to have kept its place in the band, for up to two
  days. It can widen a link by up to 2 km, so a stray that's very near may be named later. It counts
  for its side of a split only until it's unheard, so a silent or broken collar can tip an even one.
- It takes two positions to become a stray, and one with the companions to stop being one. So a wild
  position can hide a stray for some hours.
- A horse that has been alone for about four weeks has no companions left. The report still lists
  it, as alone or as out.

### Pastures
- A horse is judged by its pasture as it is now, even at positions from before the `KEEP`. The edge
  is inside. Being loose needs no learning, and never becomes normal.
- Loose horses from one pasture that are in one band share a line. The names, and the lines, go by
  collar. A loose horse isn't also a stray or alone in REPORT.
- An unheard horse is never loose. If it otherwise would be, REPORT says that it was.
- A companion counts for the side that a horse has left only if both are free, or both are kept on
  the same pasture and the companion isn't loose. A horse that has left no such companion is no
  stray. All horses link others, and count for their own side.
- That has to hold with any one position ignored, so a horse is no stray if it depends on one
  companion that was outside at two of its last three positions. Where a loose companion's first
  position back on the pasture would decide, the horse isn't named until the next.
- A horse can be loose though its collar has no possible position at all, since they're then all
  used.
- One position on its pasture ends a horse's being loose, so a wild one can hide it until it has two
  outside again. It may be named as a stray meanwhile.
- Whether a band is out goes by its free horses alone. Its line names only those and is placed by
  them, and only they are fetched. Kept horses still teach them their usual ground.
- On a tie for where to begin, a band that's heading out comes before a line of loose horses.
- `ADD` for a horse that's already there leaves it on its pasture.
- Before the first `CAMP`, `KEEP camp` and `DROP camp` get `ERR unknown_pasture`.

### Range and report
- A horse's usual ground is the camp, and wherever it or its companions were on three days in the
  older half of their tracks. That half has at least half of the days with a position, however long
  the silences. There's no range until a collar has reported for six days.
- The seven companions with the most positions are used for that. A horse that has no companion in
  its band, or only quiet ones, goes by the band's horses instead.
- A band is out when most of its horses, and at least two, are over 10 km from usual ground, or over
  5 km both now and at least five hours before. It's heading out or coming back if that distance
  changed by 1 km. One that's coming back is named, but isn't counted as needing fetching.
- A horse is quiet once two of its band's free horses have sent a possible position five hours or
  more after its last. It then has no say in whether the band is out, its heading or its distance,
  but it's still named and fetched with the band.
- A free, heard horse that's in no band and is no stray is out if it's over 5 km from usual ground,
  both at its last position and at the last one that's five hours or more before that. For its
  heading, for fetching and for where to begin, it's a band of one. Its line takes the place of its
  "Alone" line. Those lines follow the bands' lines, and go by collar.
- One true position away and one wild one count as two there, as they do for a stray. A lone horse
  with a new collar and no companions has no range yet, so it's only "Alone".
- If a lone horse's ground is known from just three days, and one of them has a single position,
  two days make ground usual. That position may be wild.
- The search begins with a band that's heading out or a line of loose horses, then with the most
  horses, and then with the freshest position. If nothing needs fetching, it begins with the collar
  that fell silent last.
- Several horses are shown at the latest position of one of the three that reported last, the one
  nearest the others. Of two horses, it's the one that has leapt less, or else the fresher. A single
  horse is shown at its latest possible position, even if that may be wild.
- "Had come" is the way from the position before the latest, if that's over 1 km. It's left out if
  that position is further from both the one before it and the latest than those two are from each
  other. So it's also left out for a horse that really has doubled back.
- A stray's way is measured from where BANDS shows the band or the horse that its line names.
- The report never leaves out a stray or an unheard horse to stay short.

### Names and collars
- Names that differ only in case are the same name, for pastures as for horses.
- A collar that goes to another horse and back has moved twice, so the first horse's old positions
  can't be restored. Correcting a horse's name is a move too.
- A position's time is the collar's own. One that's timed after a move goes to the new horse, even
  if the collar's clock was ahead.
- A collar counts as new if it's no longer among the last 1,000 removed, or if it was removed before
  the server began to remember them.

### Spare collars
- After `REPLACE` it's the same horse, with its name, band, companions and usual ground. HISTORY has
  no line for the change. Where names go by collar, it takes the new collar's place.
- The change isn't a position, so an unheard horse stays unheard until the new collar reports.
- A horse's positions are one series, whichever collars sent them. The 30 minutes of `ERR too_soon`
  go by the horse, and so does whether a position is possible. So after a collar that ended with two
  or more impossible positions, the spare is believed from its second.
- The old collar counts as removed. It's unknown, even for a late position from before the change,
  and another horse that's given it gets none of this one's positions.
- A horse that's removed by mistake can't get back its positions from both sides of a `REPLACE`.
- A tie over bands, companions, usual ground or strays goes by the collar that each horse was added
  with, so `REPLACE` changes none of them. A tie over which horse or band to show or to begin with
  goes by the collars worn now, so a line's place can move to another of its horses.
