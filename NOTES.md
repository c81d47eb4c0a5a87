# Notes
README.md explains the words that are used here.

## Rules that must always hold
Rules 1 and 12 hold within the limits that README.md gives, and so does the first sentence of 7.

1. One wild position never declares a stray, however old it is and whichever horse's collar sent it.
   In a band that has kept together, however widely it's spread, nor does one lost position. Nor
   does a new collar, when such a band splits evenly.
2. Every recently heard horse is in exactly one band, or is listed alone.
3. A horse whose last possible position is over 24 hours old is reported as unheard, with its last
   position and its age, and never as a stray.
4. A position that arrives late or twice never replaces a newer one, and never counts twice.
5. A position, a change to the pastures or a `REPLACE` that got `OK` survives a crash, and one that
   was refused changes nothing. After a crash during `REPLACE`, the horse wears exactly one of the
   two collars.
6. Only our gateway can report positions, and only our family can see where the horses are.
7. Horses that really leave a band, however widely it's spread, are named as strays at their second
   position away, as far as the other rules can tell that they've left. With collars that report
   together and lose nothing, a horse within 2 km of its band is no stray, and one that goes over
   2 km from every other horse is always named then, if it has left a companion that's kept as it is
   and isn't loose.
8. A horse never gets positions from before a collar was moved to it or put on it as a spare, even
   one that no other horse has worn. A horse whose collar is replaced keeps every position that it
   had, and its pasture, and no other horse's are changed.
9. A kept, heard horse whose last two possible positions are outside its pasture is named as loose,
   exactly once. No other horse is, so one wild position never makes a horse that stays there loose.
10. Keeping horses never makes a stray of one that otherwise wouldn't be.
11. Collars that have gone quiet never outvote two later ones on whether a band is out.
12. A free, heard horse that stays outside its range isn't left as just "Alone". One wild position
    never makes a lone horse out.

## Other rules
### Positions and bands
- An unheard horse whose last position is impossible is shown with its last possible one too.
- A horse's positions are one series, whichever collars sent them. After two or more impossible
  ones, its collar or a spare is believed from its second good one.
- Horses are together within 1 km at one time. Between positions they're allowed 3 km/h for 80
  minutes and 300 m an hour after that, and more if they were traveling. So unless the collars
  report at the same time, a horse or a band within about 6 km of another may be taken to be with
  it.
- A position that leaps beyond that allowance, to where no other horse is, moves the horse out of
  its band only when the next one arrives.
- In a split the larger part keeps the band's number, and in a reunion the smaller part loses its
  own. Sizes go by the collars that have reported so far, so when they don't report together, the
  smaller part may end up with the number.
- Bands are followed every ten minutes and whenever the family asks. HISTORY gives the time when a
  change was noticed, and the horses that showed it first. Old positions that arrive late add no
  history.

### Companions and strays
- The bands are noted once a day, at an hour that moves round the clock in eight days. A horse's
  companions are those in its band on at least three of the last 30 days, and on most of those when
  both were heard. The days since it was last in a band don't count. Here a horse links the two on
  each side of it even if its position is some hours older than theirs, allowing for the pace at
  which they've lately moved.
- A horse that has been alone for about four weeks has no companions left.
- Two horses that aren't companions are unrelated if they were apart on three of those days.
  Otherwise they're newcomers to each other, as when one has a new collar.
- A stray has parted from a side that has more of its heard companions than its own side has horses,
  or from all of them if it's by itself. Its own side has its companions and newcomers.
- The side that it left may be several bands and lone horses, if companions link them. Such a link
  has to be within 2 km at both of the last two rounds, and to have changed by no more than 1 km. A
  horse adds to a band's size from its second position there.
- A heard newcomer is on a side if, at all but one of its last three positions, it was within 2 km
  of a horse of that side, plus the allowance between positions. So a collar that has sent just two
  counts if either is there, and so does a newcomer that follows one round behind.
- A horse hasn't parted from a companion if, at either of its last two positions, a chain of horses
  linked the two, each within 2 km of the next, plus the allowance between positions. An unrelated
  band that grazes between them is no link, but a lone horse can be one.
- A horse with no position at that time is taken to have kept its place in the band, for up to two
  days. It can widen a link by up to 2 km, so a stray that's very near may be named later.
- A horse's second position away may not count until its companions have reported after it.
- It takes one position with its companions to stop being a stray, so a wild one can hide a stray
  for some hours.

### Pastures
- A horse is judged by its pasture as it is now, even at positions from before the `KEEP`. The edge
  is inside.
- One position on its pasture ends a horse's being loose, so a wild one can hide it until it has two
  outside again. It may be named as a stray meanwhile.
- However horses are kept, they link others and count for their own side of a split.
- A companion that a stray has left mustn't be loose with any one position ignored. So a horse is no
  stray if it depends on one companion that was outside at two of its last three positions. Where a
  loose companion's first position back on the pasture would decide, the horse isn't named until the
  next.
- A band that's out is named and placed by its free horses alone, and only they are fetched. Kept
  horses still teach them their usual ground.
- `ADD` for a horse that's already there leaves it on its pasture.
- Before the first `CAMP`, `KEEP camp` and `DROP camp` get `ERR unknown_pasture`.

### Usual ground
- Besides the camp, a horse's usual ground is wherever it or its companions were on three days in
  the older half of their tracks. That half has at least half of the days with a position, however
  long the silences.
- The seven companions with the most positions are used for that. A horse that has no companion in
  its band, or only quiet ones, goes by the band's horses instead.
- If a lone horse's ground is known from just three days, and one of them has a single position,
  two days make ground usual. That position may be wild.
- "Five hours before" means the last position that's five hours or more before the latest. A band is
  heading out or coming back if its distance from usual ground has changed by 1 km since then. Quiet
  horses have no say in its heading or its distance.
- For its heading, for fetching and for where to begin, a lone horse that's out is a band of one.

### The report
- The messages are in English.
- Lone horses that are out follow the bands that are, and go by collar. Loose horses from one
  pasture that are in one band share a line, and those names and lines go by collar too.
- The search begins with a band that's heading out or a line of loose horses, then with the most
  horses, and then with the freshest position. On a tie, the band comes before the loose horses. If
  nothing needs fetching, it begins with the collar that fell silent last.
- The search radius is 1 km, plus 3 km/h for the first 80 minutes of the position's age and 300 m an
  hour after that. It's the same for a band that's traveling.
- Several horses are shown at the latest position of one of the three that reported last, the one
  nearest the others. Of two horses, it's the one that has leapt less, or else the fresher. A single
  horse is shown at its latest possible position, even if that may be wild.
- "Had come" is the way from the position before the latest, if that's over 1 km. It's left out if
  that position is further from both the one before it and the latest than those two are from each
  other. So it's also left out for a horse that really has doubled back.
- A stray's way is measured from where BANDS shows the band or the horse that its line names.

### Names and collars
- Names can be in any script. Those that differ only in case are the same name, for pastures as for
  horses.
- A collar that goes to another horse and back has moved twice, so the first horse's old positions
  can't be restored. Correcting a horse's name is a move too.
- A position's time is the collar's own. One that's timed after a move goes to the new horse, even
  if the collar's clock was ahead.
- A collar that has been replaced counts as removed. A collar counts as new if it's no longer among
  the last 1,000 removed, or if it was removed before the server began to remember them.
- `REPLACE` has no line in HISTORY. Where names go by collar, the horse takes its new collar's
  place.
- A tie over which horses make a band, or over companions, usual ground or strays, goes by the
  collar that each horse was added with. Other ties go by the collars worn now. So `REPLACE` can
  change which horse or band is shown or begun with, and, if it comes before an even split has been
  noticed, which half keeps the band's number.
