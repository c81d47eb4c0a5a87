fn at(latitude: Str, longitude: Str) -> Place {
  parse_place(latitude, longitude) else panic("not a place")
}

expect at("47.91886", "-106.9176").coordinates() == "47.9189,-106.9176"

test "only real coordinates are read" {
  expect parse_place(each("90.1", "-91", "nan", "inf", "1e300", "north", ""), "106") is none
  expect parse_place("47", each("180.1", "-181")) is none
  expect parse_place("0", "0.0") is none
}

test "distances match those on a globe" {
  expect at("47", "106").distance_to(at("48", "106")) == 111_195
  expect at("60", "106").distance_to(at("60", "106.1")) == 5_560
  expect at("0", "179.995").distance_to(at("0", "-179.995")) == 1_112
}

test "directions follow the compass" {
  camp = at("47", "106")
  expect camp.direction_to(at("47.1", "106.01")) == :north
  expect camp.direction_to(at("47", "106.1")) == :east
  expect camp.direction_to(at("46.9", "106")) == :south
  expect camp.direction_to(at("47.1", "105.85")) == :northwest
}

test "any two places have a direction, and the same distance both ways" (a: Place, b: Place) {
  _ = a.direction_to(b)
  expect a.distance_to(b) == b.distance_to(a)
}
