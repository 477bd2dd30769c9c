# Reviews

## 2027-01-08, at 1814e87: no bug found

### What was tried
All of it ran against the built server.
- About 45,000 random steps on 206 small rivers, with every kind of change and kills in between.
  Refusals, flows, inflows, statuses, contributions, the balance and a desk's mirror all matched a
  new model that was written from README.md and forgets nothing.
- Odd hours, numbers and river files, lines cut short, strangers, and accounts without the right.
- Six desks racing `RESCALE` through 30 kills. No confirmed revision was lost.
- A valley added, taken out and put back, and the data of both older builds.
- Data files cut, corrupted, removed, linked and replaced in use, and two servers on one folder.
- The largest river with 20,000 redraws of 384 hours. A forecast is saved in half a second and routed
  in under one. `CONTRIBUTIONS` took 30 s, where README.md says 20.
- A watching desk under a flood of readings, which got each answer within 0.1 s. One that read
  nothing for 80 s was disconnected.

### Gaps for the owner to decide
None breaks a written rule, but each could hurt a user. The worst is first. `T03` is short for
`2026-05-01T03`, and unless a case has its own, it starts on the example river with
`FORECAST T00 alder=10,10,40,100,70,50,40,30,20,20,20,20`, and birch at 2.

1. **A flood that was scaled and then shifted can't be rescaled** (the open question in NOTES.md).
   After `SCALE alder wet T02 T06 1.5` and `SHIFT alder late T02 T06 2`, `RESCALE alder wet 1.2` is
   `ERR moved`, which the ticket doesn't list. The error says to withdraw the shift. But once a fresh
   forecast starts at T03, making that shift again is `ERR outside`, so the advice loses it, and the
   peak goes back from T05 to T03. The shift is to later hours, so accepting this `RESCALE` would
   keep SPEC.md's rule, which only protects earlier hours. It's the second sentence of rule 2 in
   NOTES.md that forbids it.
2. **A forecast dated a day late shuts out the real ones for a day.** One that starts 24 hours after
   the clock is accepted. Today's hours leave every desk, each real run is `ERR stale` until
   tomorrow, and no command takes it back.
3. **Hours with no forecast count as dry, with no warning.** After
   `FORECAST T00 alder=100,100,100,100` and the same at T06, high-dam reads `25,25,75,100` on a steady
   river. The dry hours are before the window, so `FLOWS` doesn't show them. A feed's outage would
   do this.
4. **`ERR exists` doesn't say whose adjustment is there.** After cy's `SCALE birch wet T00 T03 3`,
   bo's `SCALE birch wet T05 T06 0.5` is `ERR exists`. If bo was resending after a lost reply,
   README.md tells bo that this means it's there.
5. **A join can count a gap twice** (settled as built, and in README.md). With alder forecast at 10,
   `JOIN alder 4`, `SHIFT alder late T01 T08 2`, a fresh run of 50 from T03 and `MEASURE alder T03 50`,
   the flow is `50,40,70,60,50`. That's a peak of 70, where the gauge and the fresh run both say 50.
6. **Shifting a flood that has been measured shows it twice.** After `MEASURE alder T00 10,10,40,100`
   and `SHIFT alder late T01 T07 3`, the flow begins `10,10,40,100,10,40,100,70`. The shift is flagged
   `contradicted`.
7. **One zero from a drowned gauge dries a joined valley.** After `JOIN alder 6` and
   `MEASURE alder T03 0`, T04 to T07 are 0, where they were `70,50,40,30`. `RETRACT` restores them.
8. **A longer delay in the river file misses adjustments that were dropped.** With alder forecast at
   10, `SCALE alder wet T00 T05 5`, a fresh forecast at T00 + 60 hours, and then a delay of 60 hours,
   high-dam reads 10 where the scaled 50 would arrive, with no warning.
9. **A log that's cut short after a crash opens without its last changes.** With data/state.1 cut in
   half, the server started at revision 16 of 31, and only its own log said so. That's the store's
   way. After a clean stop, it refuses to start on such a file.
