# Notes

## What must always hold
1. Routing never creates or loses water, counting what's still in the river when the forecast ends,
   and what's already in it when a fresh one starts.
2. An edit never changes anything upstream, or earlier than the hours it touches. In its own valley
   it changes no later flow either, except, if that's joined, less than `fade` hours after them.
3. A measured flow is never overwritten by an adjustment or a join.
4. A reading is only lost to a `RETRACT` of its hour, or to a fresh forecast that it's too old for.
   Taking it back leaves the flows and statuses as if that hour had never been measured.
5. An adjustment that the server confirmed is never lost to a fresh forecast or a crash. Once
   measurements overtake it, it's flagged and not dropped.
6. Every desk sees the same inflows, and the base, the adjustments and the joins add up to them exactly.
7. Every desk sees `contradicted` and `outdated` just when README.md's rules say so, also after a
   restart.
8. Nobody adjusts or joins a valley that they don't look after.
9. Every flow that a shift puts in an hour comes from one of the hours that the forecaster chose.
10. A join moves a flow only in the direction of the latest earlier reading's gap, and never by more
    than that gap.
11. A dropped adjustment never shows up as a join's gap, however the fade is changed afterward, unless
    a build from before cut-offs dropped it.
12. A fresh forecast changes no flow before its start whose water may still be in the river, joined or
    not. The exception is a shift to earlier hours, which brings each fresh forecast's flows back
    across its start.
13. A `RESCALE` is all or nothing. No desk ever sees its valley without the scale, or with both factors
    applied, even after a crash. Once it's confirmed, the flows, statuses and contributions are as if
    the scale had been made with the new factor, except that its basis is new, so it isn't `outdated`.
14. `ERR exists` means that the very adjustment that was sent is there.

## Other rules

### Routing
- A reservoir passes on all of its inflow, so the figures are those before any dam is operated.
- A reach splits each hour's flow from each valley by itself, into whole liters per second. It rounds
  down the total that has arrived so far, so a remainder arrives later and isn't lost.

### Adjustments
- Adjustments work on the forecast, and measurements are laid over the result. So a shift never
  moves a measured flow: a flood that failed to show up can still be put off, and forecast water
  that's shifted into a measured hour gives way to the reading.
- A new adjustment is refused if all of its hours have been measured.
- A scale rounds to the nearest liter per second. It's refused if it would pass 1,000,000 m³/s. If a
  later forecast or withdrawal, or a `RESCALE` of an earlier scale, takes it past that, the flow stops
  at the limit.
- A `RESCALE`'s refusals go by all the hours that are kept, before the window too, and by the
  adjustments that are still listed. If several apply, `not_a_scale` comes first, then `measured`,
  `too_large` and `moved`.

### Forecasts and readings
- A forecast that's too far ahead of the clock, and also starts before the saved window, is `stale`.
- An hour can be measured once it has begun. A valley holds at most 2,000 measurements outside the
  hours that it keeps for the forecast, and always has room for those inside.
- `RETRACT` needs no forecast, and its hours may be outside the window or in the future.
- A fresh forecast drops the adjustments that are older than the river's longest travel time, or 24
  hours if that's more, unless a shift has carried their water past then, or would have with later
  shifts withdrawn. It keeps 240 hours of forecasts and measurements, and older ones that a remaining
  adjustment touches. In a joined valley, both of those times are `fade` hours longer.
- Only a forecast drops anything, so what a shorter fade no longer needs stays until the next one.
  Old adjustments that are kept count toward a valley's 100.

### A changed river file, and older data
- A valley that's new to the river file can be joined before it has a forecast of its own.
- A valley that's taken out of the river file keeps its saved data, in case it's put back. In data
  from before joins, the hours that then count as one `FORECAST` are those of the window as it was
  saved, however far it has moved on since.
- If the river file is changed to a longer travel time, older hours that weren't measured lack the
  adjustments that were already dropped.
- A shift that an older build saved follows README.md's rule, though the flow that it holds lacks any
  adjustment that that build had already dropped.

### Connections
- A connection that isn't watching is closed after ten silent minutes. A blank line keeps it open.
