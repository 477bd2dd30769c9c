// A watching desk, written from README.md. It keeps its picture up to date from the updates alone.
import ./units { Hour }

pub data Client {
  start: Hour = 0,
  inflows: Map<Text, List<Int>> = Map(),
  adjustments: Map<(Text, Text), Text> = Map(),
  joins: Map<Text, Text> = Map(),
}

fn hour_from(word: Str) -> Hour { units.read_hour(word) else panic("not an hour") }

pub fn Client.apply(edit self, update: Str) {
  var window_size = 0
  for line in update.lines() {
    match line.words().list() {
      ["UPDATE", _] | ["END"] => {}
      ["WINDOW", start, size] => {
        @start = hour_from(start)
        window_size = size.to_int() else panic("not a size")
        @inflows.clear()
      }
      ["INFLOW", name, first, flows] => {
        edit inflow = @inflows.get_or_insert(name, List.filled(window_size, 0))
        for at, flow in flows.split(',').list() {
          inflow[hour_from(first) - @start + at] =
            units.read_thousandths(flow) else panic("not a flow")
        }
      }
      ["ADJUSTMENT", valley, label, ..] => @adjustments[(valley, label)] = line
      ["GONE", valley, label] => expect @adjustments.swap_remove((valley, label)) is not none
      ["JOIN", valley, "0"] => expect @joins.swap_remove(valley) is not none
      ["JOIN", valley, _] => expect @joins.put(valley, line) != line
      else => panic("an update has an unknown line")
    }
  }
}
