# Which Herd Has Split
This server tells a family which of its horses need fetching, and where to begin looking. The horses
graze far out of sight, and wear collars that send a few positions a day through a gateway. The
server learns from those positions which horses stay together and where they graze, and the family
asks it for a short report.

**Set the collars to report together,** at the same times each day. With collars on their own hours,
horses that leave are noticed later, and there are more [limits](#limits).

## The words that it uses
- A **band** is two or more horses that are together now, each within about 1 km of another. A horse
  that's in no band is **alone**.
- A horse's **companions** are the horses that have usually been in its band over the last 30 days.
  It takes at least three days to learn them.
- A **stray** is a horse that has left its companions, by itself or with the smaller **side** of a
  band that has split. An even split has no strays, except that when a pair parts, both are strays.
- A horse's **usual ground** is the family's camp, and the places where it and its companions have
  grazed on several days. Horses that are far from it are **out**, or outside their range.
- A horse is **free** unless the family has said that it's **kept** on a pasture. A kept horse that
  has left its pasture is **loose**.
- A **wild position** is one that the collar got wrong. It may look just like a true one, so the
  server waits for a second position before it names a stray.
- A position is **possible** if a horse could reach it, at 20 km/h, from one of the two before it or
  the two after it. The others are saved but not used. If a horse has no possible position at all,
  they all count as possible.
- A horse is **unheard** if it has no possible position from the last 24 hours.
- A **round** is one position from each collar, when they report together.

## Running it
You need `stet`, bash and openssl. Paste this into bash, in the project's folder. It builds the
server, starts it with an empty herd, and waits until it's listening.

    stet build
    export FAMILY_TOKEN=$(openssl rand -hex 16) GATEWAY_KEY=$(openssl rand -hex 16)
    tmp/main --listen 127.0.0.1:7700 --data "$(mktemp -d)" &
    server=$!
    while kill -0 $server && ! (: < /dev/tcp/127.0.0.1/7700) 2> /dev/null; do sleep 0.2; done

The family uses that port over TCP, and the gateway uses it over UDP. The next lines play both. They
add four horses, send five days of positions in which Bor wanders off, ask for the report and stop
the server.

    ask() (
      exec 3<> /dev/tcp/127.0.0.1/7700
      printf 'HELLO %s\n%s\n' "$FAMILY_TOKEN" "$*" >&3
      read -r greeting <&3 && read -r blank <&3
      while read -r line <&3 && [ -n "$line" ]; do echo "$line"; done
    )
    fix() (  # collar, hours ago, latitude, longitude
      message="FIX $1 $(($(date +%s) - $2 * 3600)) $3 $4"
      signature=$(printf %s "$message" | openssl dgst -r -sha256 -hmac "$GATEWAY_KEY")
      exec 3<> /dev/udp/127.0.0.1/7700
      echo "$message ${signature%% *}" >&3
      read -r -n 1 -t 5 reply <&3  # Waits for the server's answer.
    )

    ask CAMP 47.00 106.00; ask ADD c1 Bor; ask ADD c2 Khar; ask ADD c3 Saaral; ask ADD c4 Zeerd
    for hours in $(seq 120 -6 12); do
      for collar in c1 c2 c3; do fix $collar $hours 47.01 106.00; done
    done
    fix c1 8 47.08 106.10; fix c1 2 47.10 106.13; fix c4 31 47.01 106.00
    for collar in c2 c3; do fix $collar 7 47.01 106.00; fix $collar 1 47.01 106.00; done
    ask REPORT
    kill $server

The server logs a few lines as it starts, and each change prints `OK`. Then comes the report:

    3 of 4 horses heard, 1 to fetch.
    Begin with Bor, 15 km northeast of camp, at 47.1000,106.1300, 2 h ago. Had come 3 km northeast in 6 h. Search 5 km around.
    Stray: Bor, 14 km northeast of band 1, at 47.1000,106.1300, 2 h ago.
    Unheard: Zeerd, last at 47.0100,106.0000, 31 h ago.

For a real herd, give `--data` a folder that you'll keep, and use the same two secrets each time.
The family signs in with `FAMILY_TOKEN`, and the gateway signs its positions with `GATEWAY_KEY`.
Each needs at least 16 bytes, and the token can have up to 250. One server serves one family.

## The family's commands
A connection begins with `HELLO token`. Each request is a line, and an empty line ends each reply.
Nothing is encrypted, so use a private network or a tunnel to reach the server from afar.

| Command | What it does |
|-|-|
| `ADD collar name` | Starts following a horse. There's room for 1,000. |
| `REMOVE collar` | Stops following a horse, and forgets its positions. |
| `REPLACE old new` | Says that the horse that wore `old` now wears [a spare collar](#spare-collars). |
| `CAMP latitude longitude` | Says where the family lives now. Send it after each move. |
| `PASTURE name latitude longitude km` | Names a circle with a whole radius from 1 to 100, or replaces it and keeps its horses. There's room for 100. |
| `KEEP pasture collar…` | Keeps horses on that pasture, in place of any other. |
| `FREE collar…` | Frees horses. Every horse starts free. |
| `DROP pasture` | Forgets a pasture that has no horses. |
| `PASTURES` | Lists the camp and then the other pastures, oldest first, with their horses. |
| `REPORT` | Says where to begin, and names the horses that are [out](#when-horses-are-out), [loose](#pastures), [strays](#when-a-stray-is-named), alone or unheard. |
| `BANDS` | Lists every horse, in its band, alone or unheard. |
| `HISTORY` | Lists the last 100 times that a band formed, split or rejoined. |

A collar is up to 32 letters, digits, `-` and `_`. A name is up to 80 bytes, with no comma, and a
pasture's is one word. A line is up to 256 bytes, but `KEEP` and `FREE` have room for the whole
herd. A change gets `OK`, or `ERR` with `collar_in_use`, `name_in_use`, `pasture_in_use`,
`unknown_pasture`, `unknown_collar`, `herd_full`, `pastures_full` or `try_again`. The server closes
the connection after `ERR bad_token` or `ERR bad_request`.

To move a collar to a horse that has none, remove it and add it under that horse's name. The horse
gets no position from before the `ADD`. If you remove a horse by mistake, add it back under the same
name, and have the gateway send its positions again, as far back as its last `REPLACE`. The server
remembers the last 1,000 collars that were removed or replaced.

## Spare collars
When a collar dies, put a spare on the horse and send `REPLACE old new`. Any collar that no horse is
wearing will do, even in a full herd. It's the same horse, with its name, positions, band,
companions, usual ground and pasture, and it goes by the new collar from then on. If it was unheard,
it stays so until that collar reports. The old collar is unknown, and can be used again.

Send it soon, since the spare's positions from before the `REPLACE` are refused. So are the old
collar's that arrive after it. The command gets `ERR unknown_collar` if no horse wears `old`, which
is also the answer to sending it twice, and otherwise `ERR collar_in_use` if one wears `new`.

## Pastures
Once `CAMP` has been sent, `camp` is a pasture too, 2 km around the latest camp. It can't be
replaced or dropped. So `KEEP camp c1` says that a horse was caught for riding, and `PASTURE` and
`KEEP` say that a band was moved on purpose.

A kept horse is loose, and is to be fetched, if its last two possible positions are both outside its
pasture. That needs no learning and no companions, and never becomes normal:

    Loose: Bor, Khar, 11 km north of Nuur, at 47.1000,106.1000, 1 h ago.

If its collar is unheard, its line ends "It was loose." instead. A horse can only stray from
companions that are kept as it is and aren't loose, and only free horses can be outside their usual
range. BANDS and HISTORY take no notice of pastures.

## The gateway's datagrams
The gateway sends each position, or *fix*, as `FIX collar time latitude longitude signature`. The
time is in Unix seconds, and the place is in decimal degrees. The signature is the HMAC-SHA-256 of
the text before its space, in hex. A datagram without a good one gets no reply. Send each fix until
it's answered, in any order.

| Reply | Meaning |
|-|-|
| `OK collar time` | It's on disk. |
| `ERR try_again collar time` | The disk failed or is full. Send it again. |
| `ERR unknown_collar collar time` | No horse wears that collar. |
| `ERR too_soon collar time` | The horse has a different fix less than 30 minutes from this one, from any collar. |
| `ERR in_future collar time`, `ERR too_old collar time` | It's over 5 minutes ahead, or it's over 30 days old or from before the collar was moved or put on as a spare. |
| `ERR bad_request` | It can't be read, or its place is 0 0. |

## When a stray is named
If the collars report together, and none loses a position, a horse within 2 km of its band is no
stray, and one that goes over 2 km from every other horse is named at its second position, if it has
left a companion that's kept as it is and isn't loose. BANDS goes by 1 km, so a horse can be listed
as alone without needing to be fetched.

A lost position can delay that, and can hide a horse that's within about 7 km for as long as
positions keep being lost. With one in eight lost, a horse that had been away for two days was named
in 59 drawn herds of 100 if it was 3 km off, in 75 at 6 km, and in 99 at 8 km.

With collars on their own hours, it takes longer and the horse has to go further. In drawn herds:

| The horse is this far from a band that stays put | It was named |
|-|-|
| 6 km | In 15 herds of 100, even after nine positions |
| 8 km | By its third position, in all 100 |
| 12 km | At its second position in 66, and otherwise once the band had reported after that |

If the band is traveling at 1 km/h, the horse may have to be 20 km from it.

A horse with a new collar counts for its own side of a split from its second position there. Horses
that have been apart from that side on three days, and aren't its companions, don't count.

## When horses are out
A band is out if most of its free horses, and at least two, are over 10 km from their usual ground,
or over 5 km both now and five hours before. A collar is *quiet* once two of the band's free horses
have reported five hours or more after it. Its horse then has no say in whether the band is out, but
it's still fetched with the band.

A free horse that's in no band and is no stray is out if it's over 5 km from its usual ground, both
now and five hours before. It's then named as a band would be, and not as alone:

    Staying out: Bor, 40 km from its usual ground, at 47.3600,106.1000, 1 h ago.

Usual ground isn't known until the horse's collar, or a companion's, has reported for six days.

## Limits
"0 to fetch" doesn't always mean that all is well, and a horse that's named may be where it should
be. These are the ways that we know of.

### What the server learns
- **A change becomes normal after about two weeks.** A band that stays out then has new usual
  ground, and strays that keep together or join another band have new companions. They're no longer
  named. With new collars it's sooner: about as long as they had reported before the change.
- **Nothing says that usual ground isn't known yet.** For the first six days, a band can run off
  without being named.
- **A band that runs to a place where it has been isn't named.** That may be the old camp after a
  move, or where it ran off to for two days some weeks ago. To be told, `KEEP` it on a pasture.
- **A band that joins one at least as large,** on that one's usual ground, isn't named.
- **Weeks away from its band cost a horse its companions,** even if it was kept at the camp for
  riding, or if its collar had fallen off and went on reporting. Until it has them again, it's named
  only if it's out or loose. Two horses that spent those weeks together are both strays once each is
  back with its band.
- **A long-standing stray can become just "Alone",** after a day with another band.

### Wild positions
- **One true position away and one wild one count as two,** so they can make a horse loose, or out
  by itself, or a stray, even a companion that stayed.
- **One wild position can call off the fetching of a horse that's out,** for a round or two. A lone
  horse is "Coming back" if the earlier of its two positions is wild and further out, and "Alone" if
  either falls on its usual ground. It can likewise hide a band in which just two collars have a
  say.
- **One wild position at its band can hide a long-standing stray for days,** as just "Alone".
- **A wild position may tip whether two horses are companions,** if they've been together on about
  half of the days. That can name horses that left days ago, and would otherwise have become normal.
- **A collar that's stuck on one place** is believed, so its horse may be a stray or loose there.
- **A collar that has sent only impossible positions for 30 days** is heard again.

### Lost positions and silent collars
- **Lost positions can hide a near stray,** as [above](#when-a-stray-is-named).
- **An unheard horse can tip an even split,** since it doesn't count for its side.
- **Two dead collars in a line of horses** leave a gap, and a horse beyond it can be a stray though
  it hasn't moved.
- **One good collar can't speak for its band.** If a band runs off while its other collars are
  silent, it isn't named until they report or become unheard, and BANDS may show it where it was.
- **An unheard horse that sends one position from far away drops out of REPORT.** BANDS has it in
  its old band until the next position.
- **A collar that comes back after days can hide strays for a round.** They're still fetched if
  they're out, but not if they're near.

### New and spare collars
- **New collars can keep leavers from being named.** For about three days their horses count for the
  side that they're on, even in another band that the leavers join, but aren't companions that
  anyone has left. A collar that has sent only one position doesn't count, so it can tip an even
  split.
- **Two new collars can hide a band that's out.** If their first positions come five hours or more
  after the others' last, the others lose their say before the new ones can be judged. The band is
  named once more positions arrive.
- **A collar that's put on just before its band runs off** can make the new place usual ground for
  the whole band after six days.
- **A horse with no collar leaves a gap in a line of horses,** so the band can be learned as two.
  An even split can then name a horse, even once the gap has a new collar.
- **A spare that's put on after 30 days of silence starts afresh.** Its horse has no companions or
  usual ground for some days, and if it runs off it's only "Alone".
- **A spare's first true position can be said to look wrong,** if the old collar ended with
  impossible ones. The horse stays unheard until the second.
- **An old collar that's added back under the same name** can give the horse positions from while it
  was off.

### Collars on their own hours
- **A split in three.** Two parts can be taken for one larger band, and then an equal third part is
  named. That happened in about 0.5% of drawn splits with a wild or lost position.
- **A wide band** can be listed in pieces. If no piece is larger than a party that has left, that
  party isn't named.
- **Bands that live within about 4 km of each other** are often learned as companions, and the
  smaller can be named when they part.
- **A wide band that moves fast** can, rarely, get a false stray.

### Reading the messages
- **A band that's "Coming back" isn't counted as needing fetching,** though it may only have grazed
  1 km toward home from 40 km out.
- **The circle to search doesn't widen for a band that's traveling.** Go by "Had come" as well.
- **HISTORY can have splits and reunions that never happened,** and a band can get a new number from
  one. They come from wide bands with collars on their own hours, positions that are lost, late or a
  few kilometers wrong, bands that pass close by, and asking while a round is still arriving.
- **`REPLACE` can change which half of an even split keeps the band's number.**

### The saved data
- **A data file that's cut short loses positions that got `OK`.** The server starts with what's
  left, and says so only in its log.

## How sure it is
A rule that's *proved* holds for every input, so long as the call returns. One that's *only tested*
held for the cases that were tried. No real collars have been tried.

The proofs take the libraries on trust. They measure distance with the server's own function, which
is only tested. To check it all, run `stet prove --thorough` and `stet test --thorough --scripts`.

### The messages
Proved:
- BANDS lists every horse exactly once. It's unheard just if it has no possible position from the
  last 24 hours, and otherwise it's in a band or alone.
- REPORT lists each unheard horse, and never as a stray.
- REPORT names every stray that was found, and no other.
- A heard horse that's in no band is named in just one way: as a stray, loose, out or alone.
- BANDS's lines, and REPORT's for strays and for loose, alone and unheard horses, begin with the
  right heading and names. An unheard horse's line has the last position that it sent, and its age.

Only tested:
- Which horses make a band, and its splits and reunions.
- Which bands and lone horses are out, their headings, and that quiet collars have no say in it.
- Where to begin.
- That one wild position doesn't place a band, make a lone horse out, start a "Had come" or skew a
  stray's way from its band.
- How coordinates are written, the rest of each line, the other lines, and sending the text.

### Strays
The proofs go by the possible positions, and just the impossible ones are set aside. Some need an
*exact round*: the collars report at the very same second, and none in the herd reports at a nearby
time. (A time is nearby if none of the horse's other positions is closer to it.) If collars are even
seconds apart, those rules are only tested.

Proved:
- **A stray is apart from a companion.** It has a heard companion that it was over 1 km from,
  whichever one position is ignored. That compares the latest position of one with the other's just
  before or just after it. Horses that travel together can be that far apart too, and so can the
  ends of a wide band.
- **A chain counts as being together.** A horse isn't said to have left a companion if its heard
  companions linked the two, each within 2 km of the next, at either of its last two positions. That
  position must be in an exact round, and at least half of its heard companions must have reported
  as lately as it did.
- **A horse that goes off by itself is named,** if all of these hold:
  - It's in no band, and isn't loose.
  - Its last two positions were in exact rounds.
  - Every other horse reported in both from over 2 km away, or has been silent since over two days
    before both. If a collar fell silent later, or has just come back, a stray can be missed.
  - It has a heard companion, and both are free. Or both are on one pasture, and at most one of the
    companion's last three positions is outside it.
- **In a split, the step that weighs the sides** picks a horse just if it has parted from
  a companion and is by itself, or from a side with more of them than its own has horses.
- **Companions follow from the bands** on each of the last 30 days, by the rule in NOTES.md.

Only tested:
- Who is counted on each side, new collars included, and naming horses that leave together.
- Choosing each day's hour for learning companions, and working out the bands at that hour.
- That a loose companion's wild position makes no stray of a horse that stayed.
- The rest of this list, which src/spread.tests checks from the positions to the report. It draws
  bands up to 20 km wide, with collars on six kinds of schedule.
  - One wild or lost position makes no stray in a band that keeps together, or on the wrong side of
    a split in two. For a split in three, that's tested only with collars that report together.
  - New collars make no stray on the wrong side of a split in two, even with one wild position of
    any age. They're drawn toward the ends of a line, and have sent at least two positions.
  - A collar that sends impossible positions gives the same horses to fetch as a silent one.
  - With collars that report together, the strays are just those of a plain model with 2 km links,
    whichever horses have moved, and however they're kept.
  - A horse that goes far is named on every schedule. Horses that leave together are drawn only with
    collars that report within an hour of each other.

### Kept and loose horses
Proved:
- REPORT names a horse as loose, once, just if it's kept and heard, and its last two possible
  positions are outside its pasture. It isn't then a stray.
- A horse with at most one position outside its pasture isn't loose.
- Keeping horses never makes a stray of one that wouldn't be if all were free.
- A stray is only said to have left companions that are kept as it is, and aren't loose.
- `KEEP` and `FREE` change all of their horses or none, and no other. `REMOVE` frees a horse.

Only tested:
- When `KEEP` and `FREE` are refused, and all of `PASTURE`, `DROP` and `PASTURES`.
- Finding a pasture by its name, and giving the report each horse's pasture.
- Which loose horses share a line.

### Saving positions
Proved:
- A horse's track takes a fix unless it's over 5 minutes ahead, over 30 days old or too soon.
- Positions stay in order of time, a repeat changes nothing, and none is lost to another until it's
  30 days old.
- A horse takes no fix from before its collar was moved to it, even after being removed and added
  back. `REPLACE` always moves the spare. `ADD` moves a collar just if the server remembers it on a
  horse of another name.
- Adding a horse, removing another and following the bands lose no position.
- A fix gets `OK` only after the store has saved it.

Only tested:
- That the store's changes survive a crash or a power failure.
- Reading the time of a collar's move, taking its later fixes, and remembering the last 1,000
  removals.

### Replacing a collar
Proved:
- Unless saving it fails, `REPLACE` is refused just if no horse wears the old collar or a horse
  wears the new one, and then nothing changes. After `ERR try_again`, it may or may not be saved.
- Once it's done, the horse wears only the new collar, and keeps its name, every position and its
  pasture. No other horse is changed.

Only tested:
- Reading the command, and saving the change whole or not at all.
- That it changes no horse's band, companions or usual ground, nor who is fetched, nor HISTORY so
  far.

### Who gets in
Proved:
- Until its `HELLO` has the family's token, a connection runs no command, and its handler sends it
  nothing but `ERR bad_token` or `ERR try_again`.
- A datagram is acted on or answered only if it's signed with the gateway's key. The reply has just
  `OK` or a refusal, and that datagram's collar and time.
- Positions come only that way, and nothing reaches the saved herd but the family, the gateway and
  the survey that follows the bands every ten minutes. The compiler checks this one.

Only tested:
- Reading a datagram's fields, reading the secrets, and refusing unfit secrets.

### Long runs and large herds
These are only tested. src/season.tests plays weeks of a made-up herd, with lost and wild positions.
test/real_size.py runs the built server with 1,000 horses and 100 pastures. With the most positions
that it keeps, 1.4 million, a report took one to four seconds. The server used about 90 MB, and over
400 MB with four reports at once.

## The code
The modules are in src/. The code calls a position a fix.

- **gateway** and **family** speak the two protocols, **state** saves the herd, and **survey** keeps
  the saved bands up to date.
- **track** holds a horse's positions, and **closeness** compares positions of different ages.
- **grouping** finds the bands, **following** numbers them, and **census** puts the two together.
  **ranking** settles ties between horses.
- **companions** and **usual_ground** learn the habits, and **usual_range** says who is out.
- **pasture** is a circle, and **keeping** says which kept horses are loose.
- **strays** decides who is one. **departures** finds who has left companions, and **newcomers**
  counts the newly collared horses that are with them.
- For those, **parting** says whether two horses are apart, **chains** whether others link them, and
  **sides** and **parties** which part of a split is the larger.
- **report** decides what to fetch, **outline** chooses each message's lines, and **messages** words
  them.
- **rounds** and src/proofs/ have the terms and lemmas of the claims about strays.

A module's tests are beside it, and share the made-up tracks and herds of src/steppe.tests. The
tests in src/scenes/ run the whole server on a simulated network, disk and clock, with a file for
each subject.
