// A circle of ground where the family keeps horses.
import unicode
import ./geo { Place }
import ./horse { Name }

pub type Kilometers = Int where 1 <= it <= 100

pub data Pasture { name: Name, middle: Place, radius: Kilometers }

const camp_name = "camp"

pub fn around_camp(camp: Place) -> Pasture { Pasture { name: camp_name, middle: camp, radius: 2 } }

pub fn is_camp(name: Name) -> Bool { unicode.name_key(name) == camp_name }

// The edge is inside.
pub fn Pasture.has(self, place: Place) -> Bool { @middle.distance_to(place) <= 1_000 * @radius }
