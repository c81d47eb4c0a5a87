// A horse, as the server keeps it.
import ./following { BandNumber }
import ./track { Track }

const collar_letters = ascii_set_where(c => c is 'a'..='z' | 'A'..='Z' | '0'..='9' | '-' | '_')

// What the gateway calls a collar.
pub type Collar = Text where 1 <= it.size <= 32 and it.bytes.all(c => collar_letters.has(c))

// What the family calls a horse. Messages put commas between names, so a name has none.
pub type Name = Text
  where 1 <= it.size <= 80 and not it.has(',') and not it.chars.any(c => c.is_unsafe_to_print())

// A horse is unheard once its latest possible fix is older than this.
pub const heard_for = 24h

pub data Horse {
  name: Name,
  track: Track = Track(),
  last_band: BandNumber? = none,    // It's kept while the horse is alone or unheard.
  collar_moved_at: Moment? = none,  // Its collar's fixes from before then aren't this horse's.
  first_collar: Collar? = none,     // The one that it was added with, once that's been replaced.
}
