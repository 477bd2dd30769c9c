# Notes

## Open questions
- **Where are flows measured?** Taken to be at the mouth of each valley, where they're also forecast
  and adjusted. A gauge further down would disagree with the routed water, and SPEC.md doesn't say
  where the difference should go, so a junction or a reservoir can't be measured.
- **What does a reservoir release?** SPEC.md has no gates or storage, so each passes on all of its
  inflow. The figures are natural inflows, before any dam is operated.

## What must always hold
1. Routing never creates or loses water, counting what's still in the river when the forecast ends,
   and what's already in it when a fresh one starts.
2. An edit never changes anything upstream, or earlier than the hours it touches.
3. A measured flow is never overwritten by an adjustment.
4. An adjustment that the server confirmed is never lost to a fresh forecast or a crash, and it's
   flagged once measurements overtake it.
5. Every desk sees the same inflows, and the adjustments' contributions add up to them exactly.
6. Nobody adjusts a valley that they don't look after.
