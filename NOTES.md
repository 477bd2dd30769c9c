# Notes

## Open questions
- In a joined valley, a bad reading can still be hidden. One that's less than `fade` hours before the
  first hour that `FLOWS` shows can have its gap carried into the window. Should `FLOWS` reach `fade`
  hours further back there? For now it's `ERR outside`, as its ticket says.

## What must always hold
1. Routing never creates or loses water, counting what's still in the river when the forecast ends,
   and what's already in it when a fresh one starts.
2. An edit never changes anything upstream, or earlier than the hours it touches. In its own valley
   it changes no later flow either, except, if that's joined, less than `fade` hours after them.
3. A measured flow is never overwritten by an adjustment.
4. An adjustment that the server confirmed is never lost to a fresh forecast or a crash, and it's
   flagged once measurements overtake it.
5. Every desk sees the same inflows, and the base, the adjustments and the joins add up to them exactly.
6. Nobody adjusts or joins a valley that they don't look after.
7. Every flow that a shift puts in an hour comes from one of the hours that the forecaster chose.
8. Every desk sees `contradicted` just when README.md's rule says so, also after a restart.
9. A join changes no measured hour, and moves any other only in the direction of the latest earlier
   reading's gap, never by more than that gap.
10. A fresh forecast changes no joined flow before its start whose water may still be in the river,
    except through a shift to earlier hours.
11. Taking back a reading leaves the flows and statuses as if that hour had never been measured.
12. A reading is only lost to a `RETRACT` of its hour, or to a fresh forecast that it's too old for.
13. Once a `RESCALE` is confirmed, the flows, statuses and contributions are as if the scale had been
    made with the new factor, except that its basis is new, so it isn't `outdated`.
14. No desk ever sees a `RESCALE`'s valley without the scale, or with both factors applied, even after
    a crash.
15. Every desk sees `outdated` just when README.md's rule says so, also after a restart.
16. A dropped adjustment never shows up as a join's gap, however the fade is changed afterward, unless
    it was an older build that dropped it.
17. `ERR exists` means that the very adjustment that was sent is there.

## Other rules
- Flows are measured only at valleys, where they're also forecast and adjusted.
- A reservoir passes on all of its inflow, so the figures are those before any dam is operated.
- An overtaken adjustment is flagged, and not dropped.
- A status goes by the adjustment's own hours, wherever a later shift takes its water.
- A basis has all of the hours that its adjustment touches, however far before the window they are.
  If they were all dry, any water there makes it `outdated`.
- Adjustments work on the forecast, and measurements are laid over the result. So a shift never
  moves a measured flow: a flood that failed to show up can still be put off, and forecast water
  that's shifted into a measured hour gives way to the reading.
- A shift follows README.md's rule whichever build saved it. The flow that it holds lacks any
  adjustment that an older build had already dropped.
- A shift to earlier hours follows each fresh forecast, also before that forecast's start, whether or
  not the valley is joined.
- An adjustment or a `RESCALE` is refused if all of its hours have been measured.
- A scale rounds to the nearest liter per second. It's refused if it would pass 1,000,000 m³/s. If a
  later forecast or withdrawal, or a `RESCALE` of an earlier scale, takes it past that, the flow stops
  at the limit.
- A `RESCALE`'s refusals go by all the hours that are kept, before the window too, and by the
  adjustments that are still listed. If several apply, `not_a_scale` comes first, then `measured`,
  `too_large` and `moved`.
- A reach splits each hour's flow from each valley by itself, into whole liters per second. It rounds
  down the total that has arrived so far, so a remainder arrives later and isn't lost.
- An hour with no forecast or measurement is dry, as before the first forecast, in a gap between
  two, or in a valley that's new to the river file. To start with water in the river, measure the
  hours before the first forecast.
- A forecast that's too far ahead of the clock, and also starts before the saved window, is `stale`.
- An hour can be measured once it has begun. A valley holds at most 2,000 measurements outside the
  hours that it keeps for the forecast, and always has room for those inside.
- `RETRACT` needs no forecast, and its hours may be outside the window or in the future.
- A fresh forecast drops the adjustments that are older than the river's longest travel time, or 24
  hours if that's more, unless a shift has carried their water past then, or would have with later
  shifts withdrawn. It keeps 240 hours of forecasts and measurements, and older ones that a remaining
  adjustment touches. In a joined valley, both of those times are `fade` hours longer.
- A `JOIN` drops nothing and brings nothing back. What a shorter fade no longer needs goes with the
  next forecast.
- A cut-off holds back the gap of every reading before it, even one that arrives later, or that no
  dropped adjustment had touched. The reading itself is still routed.
- A valley that's new to the river file can be joined before it has a forecast of its own.
- In data from before joins, it's the window as it was saved that counts as one `FORECAST`, even for
  a valley that's only put back in the river file after the window has moved on.
- Adjustments are kept only as long as today's river needs them. If the river file is changed to a
  longer travel time, older hours that weren't measured lack those that were already dropped.
- Old adjustments that are kept, for a shift or for a join, count toward a valley's 100.
- A valley that's taken out of the river file keeps its saved data, in case it's put back.
- A connection that isn't watching is closed after ten silent minutes. A blank line keeps it open.
