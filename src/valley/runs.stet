// Which FORECAST each hour's automatic flow came from. A join only carries a gap within one run.
part of valley

fn Valley.run_at(self, hour: Hour) -> Int? { try @runs.get(try hour.checked_sub(@automatic.start)) }

// The runs of the `kept` hours, once `fresh` has replaced those that it covers.
fn Valley.runs_with(self, fresh: Series, kept: Span) -> List<Int?> {
  fresh_run = (@runs.filter_map(run => run).max() else 0) + 1
  prove every hour: Hour { @run_at(hour) != fresh_run }
  kept.hours().map(hour => if fresh.at(hour) is none { @run_at(hour) } else { fresh_run })
}

// Counts the hours from `start` on as one FORECAST's, and earlier ones as none's.
pub fn Valley.count_as_one_run(edit self, start: Hour) {
  // This mustn't panic for any hour, since every claim about a saved valley reads it through here.
  @runs = List.filled_by(@automatic.flows.size, at => {
    if i128(@automatic.start) + at < start { none } else { 1 }
  })
}

// The fresh hours came from one run, which no other hour did. Other hours keep theirs.
pub spec fn tells_runs_apart(before: Valley, after: Valley, fresh: Series) -> Bool {
  every hour: Hour {
    if fresh.at(hour) is not none {
      after.run_at(hour) is not none and every other: Hour {
        (after.run_at(other) == after.run_at(hour)) == (fresh.at(other) is not none)
      }
    } else if after.automatic.start <= hour < after.automatic.start + after.automatic.flows.size {
      after.run_at(hour) == before.run_at(hour)
    }
  }
}
