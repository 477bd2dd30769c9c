// The lines of data that the server sends. README.md describes them.
import ./board { Notice }
import ./contributions { Breakdown }
import ./delivery { Balance }
import ./units { Flow, Hour, Name, flows_text, hour_text, volume_text }
import ./valley { Fade }

pub fn series(keyword: Str, site: Name, start: Hour, flows: [Int]) -> Text {
  "{keyword} {site} {hour_text(start)} {flows_text(flows)}\n"
}

pub fn each_series(keyword: Str, start: Hour, by_site: Map<Name, List<Int>>) -> Text {
  by_site.map((site, flows) => series(keyword, site, start, flows)).join("")
}

pub fn measured(valley: Name, start: Hour, readings: [Flow?]) -> Text {
  cells = readings.map(reading => reading.map(flow => units.thousandths_text(flow)) else "-")
  "MEASURED {valley} {hour_text(start)} {cells.join(",")}\n"
}

pub fn balance(water: Balance) -> Text {
  "BALANCE at-start={volume_text(water.in_river_at_start)} entered={volume_text(water.entered)}"
    + " left={volume_text(water.left)} at-end={volume_text(water.in_river_at_end)}\n"
}

pub fn adjustment(valley: Name, label: Name, notice: Notice) -> Text {
  "ADJUSTMENT {valley} {label} {notice.position} {notice.author} {notice.status.name}"
    + " {hour_text(notice.hours.start)} {hour_text(notice.hours.end - 1)} {notice.summary}\n"
}

pub fn fade(valley: Name, hours: Fade) -> Text { "JOIN {valley} {hours}\n" }

pub fn breakdown(whole: Breakdown) -> Text {
  parts = whole.parts.map(part => "PART {part.valley} {part.label} {volume_text(part.water)}\n")
  joins = whole.joins.map(joined => "JOINED {joined.valley} {volume_text(joined.water)}\n")
  "BASE {volume_text(whole.base)}\n{(parts + joins).join("")}TOTAL {volume_text(whole.total)}\n"
}
