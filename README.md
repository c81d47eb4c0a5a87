# Which Herd Has Split
A server that collects sparse positions from horses' collars, follows the bands as they part and
rejoin, and tells the family which horses need fetching. It learns which horses stay together, and
where they usually graze, from the positions alone.

## Running it
    stet build
    export FAMILY_TOKEN=$(openssl rand -hex 16) GATEWAY_KEY=$(openssl rand -hex 16)
    tmp/main --listen 127.0.0.1:7700 --data data &

Each secret needs at least 16 bytes. The gateway uses that port over UDP, and the family uses it over
TCP. To try both in the same bash, add four horses and send five days of positions, in which Bor
wanders off:

    ask() (
      exec 3<> /dev/tcp/127.0.0.1/7700
      printf 'HELLO %s\n%s\n' "$FAMILY_TOKEN" "$*" >&3
      read -r greeting <&3 && read -r blank <&3
      while read -r line <&3 && [ -n "$line" ]; do echo "$line"; done
    )
    fix() {  # collar, hours ago, latitude, longitude
      message="FIX $1 $(($(date +%s) - $2 * 3600)) $3 $4"
      signature=$(printf %s "$message" | openssl dgst -r -sha256 -hmac "$GATEWAY_KEY")
      echo "$message ${signature%% *}" > /dev/udp/127.0.0.1/7700
    }

    ask CAMP 47.00 106.00; ask ADD c1 Bor; ask ADD c2 Khar; ask ADD c3 Saaral; ask ADD c4 Zeerd
    for hours in $(seq 120 -6 12); do
      for collar in c1 c2 c3; do fix $collar $hours 47.01 106.00; done
    done
    fix c1 8 47.08 106.10; fix c1 2 47.10 106.13; fix c4 31 47.01 106.00
    for collar in c2 c3; do fix $collar 7 47.01 106.00; fix $collar 1 47.01 106.00; done
    sleep 1; ask REPORT

After an `OK` for each change, that prints:

    3 of 4 horses heard, 1 to fetch.
    Begin with Bor, 15 km northeast of camp, at 47.1000,106.1300, 2 h ago. Had come 3 km northeast in 6 h. Search 5 km around.
    Stray: Bor, 14 km northeast of band 1, at 47.1000,106.1300, 2 h ago.
    Unheard: Zeerd, last at 47.0100,106.0000, 31 h ago.

## The family's commands
A connection begins with `HELLO token`. Each request is a line, and an empty line ends each reply.
Nothing is encrypted, so use a private network or a tunnel to reach the server from afar.

| Command | What it does |
|-|-|
| `ADD collar name` | Starts following a horse. There's room for 1,000. |
| `REMOVE collar` | Forgets a horse and its positions. |
| `CAMP latitude longitude` | Says where the family lives now. Send it after each move. |
| `REPORT` | The short message: where to begin, bands outside their range, strays, and horses that are alone or unheard. |
| `BANDS` | Every horse, in its band, alone or unheard. |
| `HISTORY` | The last 100 times that a band formed, split or rejoined. |

A collar is up to 32 letters, digits, `-` and `_`. A name is up to 80 bytes, with no comma. A change
gets `OK`, or `ERR` with `collar_in_use`, `name_in_use`, `unknown_collar`, `herd_full` or
`try_again`. The server closes the connection after `ERR bad_token` or `ERR bad_request`.

## The gateway's datagrams
Each is `FIX collar time latitude longitude signature`, with the time in Unix seconds and the place
in decimal degrees. The signature is the HMAC-SHA-256 of the text before its space, in hex. A
datagram without a good one gets no reply. Send each fix until it's answered, in any order.

| Reply | Meaning |
|-|-|
| `OK collar time` | It's on disk. |
| `ERR try_again collar time` | The disk failed or is full. Send it again. |
| `ERR unknown_collar collar time` | The family hasn't added that collar. |
| `ERR too_soon collar time` | The collar has a different fix less than 30 minutes from this one. |
| `ERR in_future collar time`, `ERR too_old collar time` | It's over 5 minutes ahead, or over 30 days old. |
| `ERR bad_request` | It can't be read, or its place is 0 0. |

## How sure it is
**Proved,** for calls that return:
- Every horse with a position from the last 24 hours is in exactly one band or is alone, and every
  other horse is unheard. That the messages print this faithfully is only tested.
- A stray has parted from at least one of its companions, and the two still look apart whichever one
  position of either is ignored. Looking apart takes two other positions, more than 1 km from each
  other. This is about the positions that remain once the impossible ones are set aside. Choosing
  those, learning the companions and noticing every real stray are only tested.
- A collar's positions stay in order of time. A repeat changes nothing, and no position is lost to
  another until it's 30 days old.

**Only tested:** that one wild or lost position makes no stray in a band that's spread out, and that
horses that really leave one are named. The proof above is about pairs, and such a band's ends are
always apart, so src/spread.tests draws bands up to 20 km wide.

Also only tested are which horses make a band, splits and reunions, usual ranges, where to begin,
the token and the signatures, and that acknowledged positions survive a crash or a power failure.
src/season.tests plays weeks of a made-up herd, with lost and wild positions. No real collars have
been tried.

test/real_size.py runs the built server with 1,000 horses. With the most positions that it keeps,
1.4 million, a report took about a second and the server used about 90 MB.

## The code
- **gateway** and **family** speak the two protocols, **state** saves the herd, and **survey** keeps
  the saved bands up to date.
- **track** holds a collar's positions, and **closeness** compares positions of different ages.
- **grouping** finds the bands, **following** numbers them, and **census** puts the two together.
- **companions** and **usual_range** learn the habits.
- **parting** says whether two horses are apart, **chains** whether others link them, and **strays**
  who left.
- **report** decides what to fetch, and **messages** words it.
