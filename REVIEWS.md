# Reviews

## 2027-01-08, at 1814e87: no bug found

### What was tried
All of it ran against the built server.
- About 45,000 random steps on 206 small rivers, with every kind of change and kills in between.
  Refusals, flows, inflows, statuses, contributions, the balance and a desk's mirror all matched a
  new model that was written from README.md and forgets nothing.
- Odd hours, numbers and river files, lines cut short, strangers, and accounts without the right.
- Six desks racing `RESCALE` through 30 kills. No confirmed revision was lost.
- A valley added, taken out and put back, and the data of both older builds.
- Data files cut, corrupted, removed, linked and replaced in use, and two servers on one folder.
- The largest river with 20,000 redraws of 384 hours. A forecast is saved in half a second and routed
  in under one. `CONTRIBUTIONS` took 30 s, where README.md says 20.
- A watching desk under a flood of readings, which got each answer within 0.1 s. One that read
  nothing for 80 s was disconnected.

### Gaps for the owner to decide
None breaks a written rule, but each could hurt a user. The worst is first. `T03` is short for
`2026-05-01T03`, and unless a case has its own, it starts on the example river with
`FORECAST T00 alder=10,10,40,100,70,50,40,30,20,20,20,20`, and birch at 2.

1. **A flood that was scaled and then shifted can't be rescaled** (the open question in NOTES.md).
   After `SCALE alder wet T02 T06 1.5` and `SHIFT alder late T02 T06 2`, `RESCALE alder wet 1.2` is
   `ERR moved`, which the ticket doesn't list. The error says to withdraw the shift. But once a fresh
   forecast starts at T03, making that shift again is `ERR outside`, so the advice loses it, and the
   peak goes back from T05 to T03. The shift is to later hours, so accepting this `RESCALE` would
   keep SPEC.md's rule, which only protects earlier hours. It's the second sentence of rule 2 in
   NOTES.md that forbids it.
2. **A forecast dated a day late shuts out the real ones for a day.** One that starts 24 hours after
   the clock is accepted. Today's hours leave every desk, each real run is `ERR stale` until
   tomorrow, and no command takes it back.
3. **Hours with no forecast count as dry, with no warning.** After
   `FORECAST T00 alder=100,100,100,100` and the same at T06, high-dam reads `25,25,75,100` on a steady
   river. The dry hours are before the window, so `FLOWS` doesn't show them. A feed's outage would
   do this.
4. **`ERR exists` doesn't say whose adjustment is there.** After cy's `SCALE birch wet T00 T03 3`,
   bo's `SCALE birch wet T05 T06 0.5` is `ERR exists`. If bo was resending after a lost reply,
   README.md tells bo that this means it's there.
5. **A join can count a gap twice** (settled as built, and in README.md). With alder forecast at 10,
   `JOIN alder 4`, `SHIFT alder late T01 T08 2`, a fresh run of 50 from T03 and `MEASURE alder T03 50`,
   the flow is `50,40,70,60,50`. That's a peak of 70, where the gauge and the fresh run both say 50.
6. **Shifting a flood that has been measured shows it twice.** After `MEASURE alder T00 10,10,40,100`
   and `SHIFT alder late T01 T07 3`, the flow begins `10,10,40,100,10,40,100,70`. The shift is flagged
   `contradicted`.
7. **One zero from a drowned gauge dries a joined valley.** After `JOIN alder 6` and
   `MEASURE alder T03 0`, T04 to T07 are 0, where they were `70,50,40,30`. `RETRACT` restores them.
8. **A longer delay in the river file misses adjustments that were dropped.** With alder forecast at
   10, `SCALE alder wet T00 T05 5`, a fresh forecast at T00 + 60 hours, and then a delay of 60 hours,
   high-dam reads 10 where the scaled 50 would arrive, with no warning.
9. **A log that's cut short after a crash opens without its last changes.** With data/state.1 cut in
   half, the server started at revision 16 of 31, and only its own log said so. That's the store's
   way. After a clean stop, it refuses to start on such a file.

## 2027-01-08, at 9a3aedf: no bug found in a second look

### What was tried
All of it ran against the built server, and looked where the review above didn't.
- 150 random histories, saved by three older builds and carried on in this one. Nothing was lost.
  The two builds from before joins refuse today's data, and leave it whole.
- Writes that fail at a file size limit and then recover, and 40 SIGTERMs among pipelined readings.
  Just the confirmed changes were saved.
- Five years of hourly readings in a joined valley, with a forecast and an adjustment every six hours.
  Nothing was refused, and neither memory nor the data folder grew.
- The largest river with 19,800 shifts, every valley joined, and 200 desks reconnecting at once. A
  forecast reached them all in 2 s. `CONTRIBUTIONS` took 21 s. With 20 accounts asking for it, other
  requests took under half a second, and a shutdown 3.5 s.
- 3,000 watching desks, requests sent a byte at a time or split by an update, half-closed connections,
  the ten silent minutes in real time, and empty or repeated tokens in `TOKENS`.

### More gaps for the owner to decide
Each follows a written rule, so none is called a bug. The worst is first, and 10 is worse than any
above. The cases are written and start as above.

10. **A shift that was right erases the whole flood once a fresh run agrees with it.** After
    `FORECAST T00 alder=10,10,40,100,40,10,10,10,10,10,10,10`, `SHIFT alder late T01 T05 4` chooses the
    flood as README.md advises, and gives `10,10,10,10,10,10,40,100,40,10,10,10`. When the feed then
    forecasts just those flows, the flow is 10 in every hour, and `late` is `live`. The forecaster and
    the model both expect 100 at T07, and no desk's inflows show it. It's only `contradicted` once T06
    is measured, when the flood has begun. A shift to earlier hours does the same. `WITHDRAW` brings
    the flood back. Should desks be warned when a fresh run changes the flows that a shift replaces?
    A redraw is as silent: `REDRAW alder top T03 90` stays `live` over a fresh run's peak of 1,000.
11. **Scaling a joined valley up can take water away, while `EFFECT` says that it adds some.** After
    `JOIN alder 4` and `MEASURE alder T00 10,20,80`, T03 to T05 are `130,90,60`.
    `SCALE alder up T03 T05 1.1` lowers them to `110,77,55`. High-dam's `TOTAL` falls by 136,800 m³,
    and its `PART` for `up` is 79,200. In place of the scale, a fresh run from T03 with unchanged
    flows also drops the gap.
12. **A `JOIN` can invent a gap from an adjustment that was dropped.** Forecast 30 hours of 10 for
    alder, and send `SCALE alder wet T00 T01 10` and `MEASURE alder T01 100`, which matches it exactly.
    After `FORECAST 2026-05-02T02 alder=10,10,10,10`, `JOIN alder 72` takes high-dam from 10 to
    `71.25,55.313,25,10`, while `FLOWS alder` shows only 10s. Had the `JOIN` come first, it would be 10.
13. **A resent `WITHDRAW` or `RESCALE` undoes a colleague's work.** Bo withdraws birch's `wet`, and cy
    sends `REDRAW birch wet T02 50,80`. If bo resends after a lost reply, it's `OK`, and cy's redraw is
    gone. Likewise bo's resent `RESCALE birch wet 1.2`, which README.md calls safe, replaces cy's later 3.
14. **An `overtaken` scale can still make the coming peak.** After `SCALE alder wet T02 T03 5`,
    `SHIFT alder late T01 T05 4` and `MEASURE alder T00 10,10,10,10`, `wet` is `overtaken`, yet it makes
    T07 500 in place of 100. Rescaling it is `ERR measured`, and withdrawing it is `ERR moved`.
15. **A join makes a false peak of an early flood** (in README.md). After `JOIN alder 4` and
    `MEASURE alder T00 10,40,100`, which is the same flood an hour early, T03 is 145 where 70 is coming.
16. **A bad reading just before the window can't be seen.** After `MEASURE alder T02 9999` and a fresh
    forecast from T03, high-dam peaks at 5,027. `FLOWS alder` shows no reading, and `CONTRIBUTIONS`
    puts it all in `BASE`, so nothing says which valley's hour to retract.
17. **A desk that hangs up leaves its `CONTRIBUTIONS` in line.** On the largest river, after three were
    sent and abandoned, that account waited 56 s for one that takes 0.1 s.
