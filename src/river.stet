// The river system: its description in the operator's file, and each valley's course through it.
import json { Json }
import ./refusal { Refusal }
import ./routing { Reach, max_travel_hours }
import ./units { Name }

const max_sites_of_a_kind = 200
const max_reaches_in_a_course = 50
const min_lead_hours = 24

pub type Kind = valley | junction | reservoir

// A site's water goes down `reach` to the site named by `to`. With no `to`, the river ends there.
pub data Site {
  name: Name,
  kind: Kind,
  to: Name?,
  reach: Reach = Reach {},
  forecasters: List<Name> = [],
}

// `feeds` are the accounts that send forecasts and measurements.
pub data Description is Json { feeds: List<Name>, sites: List<Site> }

// The way from a valley to the end of the river. Each reach ends at the site in the same position.
pub data Course { valley: Name, forecasters: List<Name>, reaches: List<Reach>, sites: List<Name> }
  where sites.size == reaches.size and not reaches.is_empty()

fn Course.travel_hours(self) -> Int { @reaches.sum(reach => reach.travel_hours()) }

pub type River {
  pub readonly feeds: List<Name>,
  pub readonly courses: Map<Name, Course>,
  pub readonly reservoirs: List<Name>,
}
  claim every name, course in @courses { course.valley == name }

pub table Flaw   | explanation: Str {
  repeated       | "another site has the same name"
  too_many       | "a river has at most 200 sites of each kind"
  unknown_target | "its `to` isn't a junction or a reservoir"
  no_target      | "it needs a `to`"
  not_a_valley   | "only a valley has forecasters"
  endless        | "its water goes in a circle, or down more than 50 reaches"
  too_slow       | "its water takes more than 240 hours to leave the river"
}

pub data BadSite { name: Name, flaw: Flaw }

pub fn River.new(description: Description) -> River {
  claim if succeeds { result.is_as_in(description) }

  sites = Map.of(description.sites, site => (site.name, site))
  var courses = Map<Name, Course>(), reservoirs = List<Name>()
  for site in description.sites {
    if site.flaw_among(description.sites) is some(flaw) { fail BadSite { name: site.name, flaw } }
  }

  for at, site in description.sites {
    invariant every _, course in courses { course.is_among(description.sites) }
    invariant reservoirs
      == description.sites[..at].filter(done => done.kind is :reservoir).map(done => done.name)

    match site.kind {
      :valley => courses[site.name] = trace_course(site, sites)
      :reservoir => reservoirs.push(site.name)
      :junction => {}
    }
  }

  River { feeds: description.feeds, courses, reservoirs }
}

fn Site.flaw_among(self, sites: [Site]) -> Flaw? {
  if sites.count(site => site.name == @name) > 1 { return :repeated }
  if sites.count(site => site.kind == @kind) > max_sites_of_a_kind { return :too_many }
  if @kind is not :valley and not @forecasters.is_empty() { return :not_a_valley }

  if @to is some(target) {
    if not sites.any(site => site.name == target and site.kind is not :valley) {
      return :unknown_target
    }
  } else if @kind is :valley or @reach != (Reach {}) {
    return :no_target
  }

  none
}

fn trace_course(valley: Site, sites: Map<Name, Site>) -> Course {
  proved require every name, site in sites { site.name == name }
  claim if succeeds {
    result.valley == valley.name
      and result.forecasters == valley.forecasters
      and is_traced(valley.name, result.reaches, result.sites, sites.values())
      and any site in sites.values() { result.sites.last() == site.name and site.to is none }
  }

  var reaches = List<Reach>(), passed = List<Name>()
  loop {
    site = sites.get(passed.last() else valley.name) else panic("every `to` has been checked")
    next = site.to else break
    if reaches.size == max_reaches_in_a_course {
      fail BadSite { name: valley.name, flaw: :endless }
    }

    reaches.push(site.reach)
    passed.push(next)
  }

  course = Course { valley: valley.name, forecasters: valley.forecasters, reaches, sites: passed }
  if course.travel_hours() > max_travel_hours {
    fail BadSite { name: valley.name, flaw: :too_slow }
  }

  course
}

pub fn River.course(self, valley: Name) -> read Course {
  @courses.get(valley) else fail Refusal.no_such_valley
}

pub spec fn River.looks_after(self, user: Name, valley: Name) -> Bool {
  @courses.get(valley) is some(course) and course.forecasters.has(user)
}

pub fn River.is_feed(self, user: Name) -> Bool { @feeds.has(user) }

// The longest that any water stays in the river.
fn River.travel_hours(self) -> Int {
  @courses.map((_, course) => course.travel_hours()).max() else 0
}

// How many hours before the window are routed too, since their water may still be in the river.
// It's a day at least, so that even on a short river a desk sees what became of yesterday's
// adjustments.
pub fn River.lead_hours(self) -> Size {
  claim result >= 24
  claim every _, course in @courses { result >= routing.total_travel(course.reaches) }
  claim result == 24 or any _, course in @courses { result == routing.total_travel(course.reaches) }

  max(@travel_hours(), min_lead_hours)
}

// ## The river is the one that was described

spec fn River.is_as_in(self, description: Description) -> Bool {
  sites = description.sites
  has_each_valley = every site in sites {
    if site.kind is :valley { @courses.has(site.name) }
  }

  @feeds == description.feeds
    and @reservoirs == sites.filter(site => site.kind is :reservoir).map(site => site.name)
    and has_each_valley
    and every _, course in @courses { course.is_among(sites) }
}

spec fn Course.is_among(self, sites: [Site]) -> Bool {
  starts_at_its_valley = any site in sites {
    site.name == @valley and site.kind is :valley and site.forecasters == @forecasters
  }

  ends_with_the_river = any site in sites { @sites.last() == site.name and site.to is none }
  starts_at_its_valley and is_traced(@valley, @reaches, @sites, sites) and ends_with_the_river
}

// Each step goes down the reach of the site before it, to that site's `to`.
spec fn is_traced(valley: Name, reaches: [Reach], passed: [Name], sites: [Site]) -> Bool {
  reaches.size == passed.size and every at, reach in reaches {
    from = if at == 0 { valley } else { passed[at - 1] }
    any site in sites {
      site.name == from and site.reach == reach and site.to == passed[at]
    }
  }
}
