// How data that an older build saved is read. Each field that it lacks opens with its default, and
// for all but one that's right: no join, no cut-off, and no basis that has been set aside.
//
// The exception is a valley's runs, which builds from before joins didn't save. Without them no two
// hours are alike, so a join would do nothing until the next forecast. The window that such a build
// saved counts as one FORECAST. `State.valley` fills that in as it reads, so no command has to.
part of state

fn State.with_runs(self, take valley: Valley) -> Valley {
  claim result.differs_only_in(old valley, :runs)
  claim not lacks_runs(result) and (lacks_runs(old valley) or identical(result, old valley))

  if lacks_runs(valley) { valley.count_as_one_run(@older_window_start()) }
  valley
}

fn lacks_runs(valley: Valley) -> Bool {
  valley.runs.is_empty() and not valley.automatic.flows.is_empty()
}

// Where the older build's window started. With no window yet, no valley has an hour for it to mark.
fn State.older_window_start(self) -> Hour { @first_window_start else @forecast_hours?.start else 0 }

// A valley that's out of the river file gets no forecast, so it may still lack its runs long after
// the older window has gone. That's why the window's first move saves where it started.
fn State.move_window(edit self, window: Span) {
  @first_window_start = @older_window_start()
  @forecast_hours = window
}
