// Where every horse stands at one moment.
import ./following { BandNumber, Following }
import ./grouping { Grouping }
import ./horse { Horse }
import ./track { Fix }

// Everywhere in a census, a horse is its position in `horses`.
pub type Census {
  pub readonly now: Moment,
  pub readonly horses: List<Horse>,
  pub readonly believable: List<List<Fix>>,
  pub readonly grouping: Grouping,
  pub readonly following: Following,
}

pub fn Census.new(take horses: List<Horse>, next_band: BandNumber, now: Moment) -> Census {
  believable = horses.map(one => one.track.believable())
  found = grouping.group(List.filled_by(horses.size, i => {
    if horses[i].is_heard(now) { believable[i][..] } else { believable[i][..0] }
  }))

  followed = following.follow(found.bands, horses.map(one => one.last_band), next_band)
  Census { now, horses, believable, grouping: found, following: followed }
}

// The best fix to ride to for these horses, which have all sent one. Of the three freshest it's the
// one nearest the others, so that a wild position doesn't mislead.
pub fn Census.locate(self, horses: [Size]) -> Fix {
  var latest = horses.map(one => @believable[one].last() else panic("the horse has sent a fix"))
  latest.sort_with((a, b) => a.at > b.at)
  freshest = latest.first_items(3)
  freshest.min_by(fix => freshest.sum(other => fix.place.distance_to(other.place)))
    else panic("there is a horse to locate")
}
