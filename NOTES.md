# Notes

## Open questions
- **Where are flows measured?** Taken to be at the mouth of each valley, where they're also forecast
  and adjusted. A gauge further down would disagree with the routed water, and SPEC.md doesn't say
  where the difference should go, so a junction or a reservoir can't be measured.
- **What does a reservoir release?** SPEC.md has no gates or storage, so each passes on all of its
  inflow. The figures are natural inflows, before any dam is operated.
- **What should a shift leave behind?** The hours that it displaces fill the gap, so the flood keeps
  its shape and the valley its volume. That looks right when the whole flood is shifted, and leaves
  a step when only part of it is.
- **Is an overtaken adjustment dropped?** No, only flagged. "Overtaken" is taken to mean that its
  hours have been measured, whether or not the gauge agreed with it.
- **Should a shift still act once the gauge contradicts it?** It does, flagged `partly_overtaken`. If a
  flood is put off but comes on time, desks see it twice, measured and then shifted. If it's brought
  forward but doesn't come early, they don't see it at all. Both last until the shift is withdrawn
  or wholly overtaken. The alternative is to suspend it, which needs a rule for when the gauge disagrees.
- **Should a flag follow the water?** It goes by the adjustment's own hours. So a scale whose flood was
  later shifted can be `overtaken` while its water is still to come, or `live` when the hours that it
  went to have all been measured.
- **How long should adjustments be kept?** Only as long as today's river needs them. If the river file
  is changed to a longer travel time, older hours that weren't measured lack the adjustments that were
  already dropped. Keeping them all for ten days would leave less room for new ones.
- **Should old shifts count toward a valley's 100 adjustments?** They do, while later shifts pass their
  water on into today's river, so that desks see where it came from. In simulated years, one shift
  every six hours kept up to 40, but one every three hours usually filled the valley at some point.
  New adjustments are then refused until the newest are withdrawn or have passed. The alternative is
  to fold old ones into the forecast, where they'd count as `BASE`.

## What must always hold
1. Routing never creates or loses water, counting what's still in the river when the forecast ends,
   and what's already in it when a fresh one starts.
2. An edit never changes anything upstream, or earlier than the hours it touches.
3. A measured flow is never overwritten by an adjustment.
4. An adjustment that the server confirmed is never lost to a fresh forecast or a crash, and it's
   flagged once measurements overtake it.
5. Every desk sees the same inflows, and the adjustments' contributions add up to them exactly.
6. Nobody adjusts a valley that they don't look after.

## Other rules
- Adjustments work on the forecast, and measurements are laid over the result. So a shift never
  moves a measured flow: a flood that failed to show up can still be put off, and forecast water
  that's shifted into a measured hour gives way to the reading.
- An adjustment is refused if all of its hours have been measured.
- A scale rounds to the nearest liter per second. It's refused if it would pass 1,000,000 m³/s. If a
  later forecast or withdrawal takes it past that, the flow stops at the limit.
- A reach splits each hour's flow from each valley by itself, into whole liters per second. It rounds
  down the total that has arrived so far, so a remainder arrives later and isn't lost.
- An hour with no forecast or measurement is dry, as before the first forecast, in a gap between
  two, or in a valley that's new to the river file. To start with water in the river, measure the
  hours before the first forecast.
- A forecast may start at most 24 hours after the server's clock, and an hour can be measured once
  it has begun. A measurement can be corrected, but not taken back. A valley holds at most 2,000
  outside the hours that it keeps for the forecast, and always has room for those inside.
- A fresh forecast drops the adjustments that are older than the river's longest travel time, or 24
  hours if that's more, unless a shift has carried their water past then, or would have with later
  shifts withdrawn. It keeps 240 hours of forecasts and measurements, and older ones that a remaining
  adjustment touches.
- A valley that's taken out of the river file keeps its saved data, in case it's put back.
- A connection that isn't watching is closed after ten silent minutes. A blank line keeps it open.
