import ./helpers { example_river }

fn river_of(sites: [Site]) -> River { River(Description { feeds: [], sites }) }

fn site(name: Name, kind: Kind, to: Name?, delay: routing.Delay = 0) -> Site {
  Site { name, kind, to, reach: Reach { delay } }
}

test "a valley's course runs to the end of the river" {
  river = example_river()
  expect river.course("alder").sites == ["high-dam", "fork", "low-dam"]
  expect river.course("birch").sites == ["fork", "low-dam"]
  expect river.course("fork") fails :no_such_valley
  expect river.reservoirs == ["high-dam", "low-dam"]
  expect river.travel_hours() == 5
}

test "a river whose water has nowhere to go is refused" {
  expect river_of([site("a", :valley, none)]) fails BadSite { name: "a", flaw: :no_target }
  expect river_of([site("r", :reservoir, none, 3)]) fails BadSite { name: "r", flaw: :no_target }
  expect river_of([site("a", :valley, "x")]) fails BadSite { name: "a", flaw: :unknown_target }
  expect river_of([site("a", :valley, "a")]) fails BadSite { name: "a", flaw: :unknown_target }

  circle = [site("a", :valley, "j"), site("j", :junction, "r"), site("r", :reservoir, "j")]
  expect river_of(circle) fails BadSite { name: "a", flaw: :endless }
}

test "names are unique, and only valleys are looked after" {
  twins = [site("r", :reservoir, none), site("r", :junction, none)]
  expect river_of(twins) fails BadSite { name: "r", flaw: :repeated }

  staffed = Site { ..site("r", :reservoir, none), forecasters: ["ann"] }
  expect river_of([staffed]) fails BadSite { name: "r", flaw: :not_a_valley }
}

test "water may take ten days to leave the river, and no longer" {
  below: List<Site> = [site("j", :junction, "r", 200), site("r", :reservoir, none)]
  expect river_of(below + [site("a", :valley, "j", 40)]).travel_hours() == 240
  expect river_of(below + [site("a", :valley, "j", 41)]) fails BadSite {
    name: "a",
    flaw: :too_slow,
  }
}

test "a river has at most 200 sites of a kind" {
  sites = List.filled_by(201, number => site("r{number}", :reservoir, none))
  expect river_of(sites[..200]).reservoirs.size == 200
  expect river_of(sites) fails BadSite { flaw: :too_many, .. }
}

test "a course has at most 50 reaches" {
  chain = List.filled_by(50, n => site("j{n}", :junction, Name("j{n + 1}")))
    + [site("j50", :reservoir, none)]
  expect river_of(chain + [site("a", :valley, "j1")]).course("a").reaches.size == 50
  expect river_of(chain + [site("a", :valley, "j0")]) fails BadSite { name: "a", flaw: :endless }
}
