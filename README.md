# River Forecast Desk

This is a TCP server for hydropower forecasters who share one river. An automatic feed sends it each
valley's forecast flows and gauge readings. Forecasters adjust the forecasts of their own valleys, by
scaling a flood, shifting its peak or redrawing some hours. The server carries the water downstream,
and every *desk*, which is a connected client, sees the effect arrive at each reservoir.

Adjustments carry over to each fresh forecast, and are flagged when a forecast or a reading calls them
into question. A forecaster can also *join* a valley's forecast to its gauge, so that the flow doesn't
jump where the readings end.

## Run it

    stet build
    export TOKENS=model:example-token-for-model,ann:example-token-for-ann
    tmp/main --listen 127.0.0.1:7400 --river example/river.json

`TOKENS` lists `name:token` pairs. Make each real token from 16 random bytes, and since there's no
TLS, listen on a private network or behind a tunnel. Data is saved in the folder that `DATA` names,
or else in `data`. If there's no saved data there, the server starts empty. Once it has data that
matters, set `DATA_THERE=1`, and it will refuse to start without it.

Connect with any line client, such as `nc 127.0.0.1 7400`. Lines marked `>` are the ones you type.
First, as the automatic feed:

    > LOGIN example-token-for-model
    OK model
    > FORECAST 2026-05-01T00 alder=0,40,80,40,0,0,0,0 birch=2,2,2,2,2,2,2,2
    OK 1

Then, on a second connection, as a forecaster:

    > LOGIN example-token-for-ann
    OK ann
    > WATCH
    OK 1
    UPDATE 1
    WINDOW 2026-05-01T00 8
    INFLOW high-dam 2026-05-01T00 0,0,10,40,60,40,10,0
    INFLOW low-dam 2026-05-01T00 0,1,2,7,27,52,52,27
    END
    > SCALE alder wetter 2026-05-01T01 2026-05-01T03 1.5
    OK 2
    UPDATE 2
    INFLOW high-dam 2026-05-01T02 15,60,90,60,15
    INFLOW low-dam 2026-05-01T03 9.5,39.5,77,77,39.5
    ADJUSTMENT alder wetter 1 ann live 2026-05-01T01 2026-05-01T03 scale 1.5
    END
    > CONTRIBUTIONS low-dam
    BASE 604800
    PART alder wetter 279000
    TOTAL 883800
    OK 2
    > BALANCE
    BALANCE at-start=0 entered=921600 left=883800 at-end=37800
    OK 2

## The river file

[example/river.json](example/river.json) describes this river:

    alder ── high-dam ──┐
               birch ── fork ── low-dam

A site is a `valley`, a `junction` or a `reservoir`. Water enters only at valleys, so give a
reservoir's own catchment a valley too. It goes down a `reach` to the site named by `to`, and leaves
the river at a site with no `to`. One hour's water starts to arrive after `delay` hours, and is
spread over consecutive hours in proportion to the whole numbers in `weights`. With no `reach`, it
all arrives at once.

A valley's `forecasters` may adjust or join it, the `feeds` may send forecasts and measurements, and
anyone with a token may look.

## The protocol

A request is one line, and the first is `LOGIN token`. A reply is any lines of data and then
`OK revision`, or else `ERR code explanation`. The revision counts the changes so far. A bad login,
an overlong line or a line that isn't a command closes the connection.

Hours are in UTC, and `first last` includes both. `flows` are hourly means in m³/s, with up to three
decimals and commas between them. Volumes are in m³. The *window* runs from the start of the latest
forecast to the last hour that has one.

| Change | What it does |
|-|-|
| `FORECAST first valley=flows …` | Replaces these hours in every valley, and reapplies the adjustments. It's `ERR stale` if it starts before the last one did, and `ERR future` if it starts more than 3 hours after the hour on the server's clock. |
| `MEASURE valley first flows` | Records or corrects measured flows. |
| `RETRACT valley first last` | Takes back the readings in up to 384 hours, as if they'd never been measured, so a status can go back. Only feeds may send it. If there are none, it's `ERR no_reading`. |
| `SCALE valley label first last factor` | Multiplies these hours. |
| `SHIFT valley label first last hours` | Moves them later, or earlier if negative. It touches them, the hours where they land and any in between. |
| `REDRAW valley label first flows` | Replaces these hours. |
| `RESCALE valley label factor` | Gives a scale a new factor, as under [Rescaling](#rescaling). |
| `WITHDRAW valley label` | Removes an adjustment. If a later shift touches its hours, withdraw that first. |
| `JOIN valley fade` | Sets how many hours a reading's gap takes to fade, as under [Joins](#joins). |

An adjustment has to lie inside the window, and a valley's adjustments apply in the order that they
were made. A change is on disk before its `OK`. After `ERR unsure` or a lost reply, send the
adjustment again: a valley can't have two with the same `label`, so it won't apply twice.
`ERR exists` says that it's there: the adjustment with that label now has you as its author, and the
same hours and change. Any other use of the label is `ERR label_taken`, even if yours was saved and
has since been rescaled to another factor or by someone else.

A shift replaces the flows where its hours land. Every other hour that it touches holds one flow:
that of `first` if the shift is later, and that of `last` if it's earlier. That's the hour's forecast
with the earlier adjustments applied, never a measurement. So a shift may change the valley's volume,
and the difference shows in its `PART` and `EFFECT`. Choose the flood from the foot of its rise to
the end of its recession, so that the flow that's held and those that are replaced are low ones.

| Question | Lines of the answer |
|-|-|
| `INFLOWS` | `INFLOW reservoir first flows` |
| `FLOWS valley [first last]` | `FLOW`, `AUTOMATIC` and `MEASURED`, each with `valley first flows`, for these hours or else the window. They may lie anywhere from the river's longest travel time (24 hours at least) before the window's start to its end, and any other is `ERR outside`. An unmeasured hour is `-`, and one with no forecast has an automatic flow of 0. |
| `ADJUSTMENTS` | `ADJUSTMENT valley label position author status first last change`. The status is `live`, `partly_overtaken` or `overtaken`, as none, some or all of the hours that it touches are measured, or else `contradicted` or `outdated`, as below. A joined valley has `JOIN valley fade` after its adjustments. |
| `CONTRIBUTIONS reservoir [first last]` | `BASE volume` with no adjustments, a `PART valley label volume` for each one upstream, a `JOINED valley volume` for each joined valley upstream, and `TOTAL volume`. A part is what that adjustment adds to those before it, and `JOINED` is what the join adds to them all, even if 0. |
| `EFFECT valley label` | `EFFECT reservoir first flows`, which is one adjustment's part, hour by hour, at each reservoir below it. |
| `BALANCE` | The volumes in the river at the window's start and end, and those that entered and left it. |

An adjustment of any kind that would be `partly_overtaken` is `contradicted` if the gauge disagrees:

1. Take the measured hours that it touches, from 24 hours before the window's start onward.
2. Add up how far each reading is, above or below, from the adjusted forecast. That's the automatic
   forecast with all of the valley's adjustments, before measurements are laid over it. Do the same
   for the automatic forecast alone.
3. The gauge disagrees if the first sum exceeds the second by more than a tenth of the sum of those
   readings, with no rounding.

It's only a warning, and changes no flow and no refusal. It goes by what's saved now, so a reading, a
correction, a fresh forecast, or another adjustment, rescale or withdrawal in that valley can raise or
clear it. It can't say which of several overlapping adjustments is wrong, and it says nothing until
one of the adjustment's hours is measured.

An adjustment's *basis* is the automatic flows in the hours that it touches, measured or not, as they
were when it was made or last rescaled. It's `outdated` while any of those hours' automatic flows
differs from the basis by more than a quarter of the basis's highest flow, with no rounding.
`overtaken` and `contradicted` outrank that. An adjustment in older data takes the saved automatic
flows as its basis.

This too is only a warning. It can't tell whether the run has caught up with the forecaster, or only
changed, so look at `FLOWS`. If the run has caught up, a scale counts twice, and a shift can wipe out
the flood.

`WATCH` makes the connection a mirror. It gets the whole picture, and then the differences after each
change. An update runs from `UPDATE revision` to `END`, and never comes inside a reply. A slow desk
skips revisions. After each `WATCH`'s `OK`, a desk starts again from an empty picture.

| In an update | What a desk does |
|-|-|
| `WINDOW first hours` | Forgets its inflows, which follow in full. |
| `INFLOW reservoir first flows` | Overwrites these hours. |
| `ADJUSTMENT valley label …` | Adds or replaces this adjustment. |
| `GONE valley label` | Removes one that was withdrawn, or whose water has left the river. |
| `JOIN valley fade` | Sets this valley's fade. It's 0 when the join ends, and until the desk is told otherwise. |

### Rescaling

`RESCALE` replaces a scale's factor, as if it had been made with the new one, except that it takes a
new basis. So any confirmed `RESCALE` clears `outdated`. The scale keeps its label, hours and position,
and its author becomes the sender, who may be any of the valley's forecasters. It works on a scale
that began before the window, and in a valley with 100 adjustments.

It's one change with one revision, even if the factor is the same. A watching desk gets the new
`ADJUSTMENT` line and the changed inflows in one update, with no `GONE`. Sending it again never applies
a factor twice, but it can undo a colleague's work, as under [Limits](#limits).

| Refusal | When |
|-|-|
| `no_such_adjustment` | The valley has no such label. |
| `not_a_scale` | The label is a shift's or a redraw's. |
| `measured` | All of the scale's hours are measured. |
| `too_large` | The new factor, after the adjustments before it, would pass 1,000,000 m³/s. |
| `moved` | Through a later shift, it would change a flow outside the scale's hours. Withdraw that shift first. In a joined valley, flows less than `fade` hours after them may change. |

### Joins

`JOIN` needs a forecast and one of the valley's forecasters. The `fade` is a whole number from 0 to
72, or else it's `ERR bad_fade`. 0 means not joined, as every valley starts. It lasts until the
valley's next `JOIN`, and doesn't count toward the 100 adjustments.

For each unmeasured hour of a joined valley, before the window too, going by what's saved now:

1. Take the latest measured hour before it, k hours earlier. The *gap* is that reading less that
   hour's adjusted forecast.
2. If k is less than `fade`, the two hours are alike and the reading isn't before a cut-off, add
   gap × (fade − k) / fade to the unmeasured hour's adjusted forecast. What's added is rounded toward
   zero, to a whole liter per second, and the flow stops at 0 and at 1,000,000 m³/s.
3. Two hours are *alike* if their own automatic flows came from the same `FORECAST`, and just the
   same adjustments touch both. An hour with no forecast is like no other.
4. A forecast that drops any of a valley's adjustments sets a *cut-off* there, for good. That's its
   start, less the river's longest travel time (24 hours at least), less the valley's fade at that time.

So with a fade of 4, readings of `10,20,80` turn a forecast of `10,10,40,100,70,50,40` into
`10,20,80,130,90,60,40`.

Joined flows show in `FLOW`, and are routed, balanced and mirrored like any others. Adjustments,
statuses, refusals, `BASE`, `PART` and `EFFECT` go by the forecast without the join. In a joined
valley, making, rescaling or withdrawing an adjustment may also change flows less than `fade` hours
after those that it touches, and a fresh forecast keeps adjustments, forecasts and readings `fade`
hours longer. What was dropped before a `JOIN` stays dropped.

A join has its limits:

- A fresh run or an adjustment isn't joined until one of its own hours is measured, since it may
  already allow for the gap. Until then, the flow can still jump where it begins.
- Hours are alike by their own automatic flows, and not by where a shift took their water from. So
  under a shift to later hours, a gap measured against an older run can be carried into a fresher
  run's flows, and so count twice.
- An adjustment of the coming hours ends the gap that was carried into them, so scaling up can lower
  the flow. Scaling the `130,90,60` above by 1.1 gives `110,77,55`. The scale's `PART` still shows
  water added, and the loss shows in `JOINED`.
- A join can't tell an early flood from a bigger one. If the flood is only early, shift it.
- It carries a drowned gauge's zeros forward like any reading, until a feed sends `RETRACT`.
- It can carry the gap of a reading that's too old for `FLOWS` to show, by less than `fade` hours.
  A feed can still `RETRACT` such a hidden reading.
- Drops by older builds set no cut-off. So in older data, a longer fade can still take a dropped
  adjustment for a gap.

Data from before joins opens with nothing joined. Its window counts as one `FORECAST`, and its earlier
hours are like no other. A build from before cut-offs can't open what this one has saved.

### Limits

A river has up to 200 sites of each kind, and water leaves it within 50 reaches and 240 hours. A
forecast has up to 384 hours, and a valley 100 adjustments. With all of those at once and 20 desks
watching, a change to one valley takes about 50 ms, and a fresh forecast about a second.
`CONTRIBUTIONS` takes a millisecond for each adjustment there, so 20 seconds, while other desks carry on.
An account's `CONTRIBUTIONS` run one at a time, and one that waits ten minutes gets `ERR busy`.

The desk doesn't protect you from these:

- An hour with no forecast or measurement is dry, and nothing warns of it. That includes the hours
  between two forecasts, so if the feed misses a run, a steady river seems to dip. It also includes
  those before the first forecast, and those of a valley that's new to the river file. To put water in
  such hours, measure them.
- A forecast that's dated up to 3 hours ahead by mistake still gets through. The window then moves to
  its start, and runs that start earlier are `ERR stale`. A window that's already saved stays, however
  far ahead it is.
- A withdrawn shift can't be made again once the window has passed its first hour. That's
  `ERR outside`, so think before you withdraw one to get past `ERR moved`.
- `RESCALE` and `WITHDRAW` act on whatever has the label now. So if you send one again after a lost
  reply, it can replace a colleague's newer factor, or remove their new adjustment with that label. A
  resent `RESCALE` also clears `outdated`, even if a forecast arrived in between. Look at
  `ADJUSTMENTS` before you resend either.

## What's proved

Stet's compiler proves these for every input, whenever you run `stet prove`. The first three are the
promises in SPEC.md.

1. **Routing never creates or loses water.** What was in the river plus what entered equals what left
   plus what's still in it. Each valley's water follows the river file to the river's end, and a
   reservoir's inflow is the sum of what arrives, including water from before the window.
2. **An edit never changes anything upstream, or earlier than the hours it touches.** Making, rescaling
   or withdrawing an adjustment changes flows only in its own valley and hours, or in a joined valley
   less than `fade` hours after them. Reservoirs below see it only once the delays have passed. For
   `RESCALE`, the hours are checked on every call.
3. **A measured flow is never overwritten by an adjustment.** A valley's flow in a measured hour is
   the reading, whatever its adjustments or its join say.

These are proved too:

- **A confirmed change does what it asked.** Except for a forecast, it changes nothing else in any
  valley's data. After a `RETRACT`, flows and statuses are as if those hours had never been measured.
- **Scales, shifts, redraws and joins give the flows described above,** rounded as NOTES.md says. A
  shift uses only the chosen hours' flows, and keeps them in order. A join moves a flow only in the
  direction of the latest earlier reading's gap, and by no more than that gap.
- **A new adjustment or a `RESCALE` is accepted just when the rules allow it,** unless its flows are
  too large. `ERR exists` means that the very adjustment is there.
- **A fresh forecast loses no reading or adjustment whose water may still be in the river.** What it
  drops makes no difference to the adjusted forecast of that water, and just after it, no join can
  mistake a dropped adjustment for a gap. Water that's already on its way stays as it was, unless a
  shift to earlier hours straddles the forecast's start.
- **The window's start never moves more than 3 hours past the clock's hour.**
- **The inflows and statuses that desks share follow the rules above.** `EFFECT` and `PART` are what
  an adjustment adds to those before it, and the lines of `CONTRIBUTIONS` add up to the inflows.
- **Only a valley's forecasters can adjust or join it, and only feeds can send forecasts and
  readings,** or take readings back. A command runs only after a token is accepted, and as its owner.

`stet prove --list-claims` prints the exact claims.

### Where the proofs stop

- They start from a parsed request, and end at the figures, before those are picked for an answer and
  written as lines.
- They're about calls that return, and arithmetic is checked for overflow as it runs. They take the
  word of Stet's libraries for saving data and checking tokens.
- What a fresh forecast drops is proved harmless just after it, but not to each `PART` or `EFFECT`, or
  after a later edit or forecast.
- The server works out each set of inflows and statuses from an earlier one that it keeps in memory.
  The proof assumes that it's handed such a set for the same river, and leaves out the time from adding
  a valley to the river file until the next forecast. Nor is it proved that a stranger can't see that
  set.

As a second guard, the server refuses to save a change that alters a valley without a new revision,
loses a reading in the window outside a `RETRACT`'s hours, or changes a reading along with the
adjustments. It's proved that no command makes such a change.

## What's only tested

`stet test --scripts` runs the tests. They alone cover:

- Reading the clock, reading and writing lines, and the updates that each desk is sent.
- Picking the figures for each answer, such as an adjustment's listed author, hours and factor, the
  totals in `BALANCE`, and the hours that `FLOWS` will show.
- Most other refusals, such as of a flawed river file or a scale that would pass 1,000,000 m³/s, and
  which `ERR` a refused `RESCALE` gets.
- That a forecast drops every adjustment that can no longer matter, and none that a later withdrawal
  would need.
- That one flood still rises once and falls once after many shifts.
- That data from older builds opens, and which of its hours count as one `FORECAST`.
- That a confirmed change is on disk, and that desks see all of it or none. Simulations cover crashes,
  a full or failing disk, racing desks and slow desks.
- Whole days at the desk. Generated requests on generated rivers are sent both to the server's code
  and to a plain model of it, and each kind of answer is compared.
- The largest river, on which test/largest.py and test/fullest.py run the built server.

## The code in src/

- **main** starts the server, and **talk** handles a connection. **protocol** parses a request,
  **commands** and **queries** carry it out, and **lines** and **refusal** word the reply.
- **state** is the saved data. Its part **older_data** reads what older builds saved.
- **valley** is one valley's forecast, adjustments and readings. Each of its parts in src/valley/ has
  one subject, with its code first and then its specs and proofs:
  - **flows**, **join** and **runs** work out the flows, and **status** and **basis** the statuses.
  - **readings**, **edits**, **rescale** and **forecast** make the changes, and **bearing** picks the
    adjustments that a forecast keeps.
- **adjustment** is one scale, shift or redraw. **series** and **units** have hours and flows.
- **river** reads the river file, and **routing** and **delivery** carry one valley's water downstream.
- **board** adds up the inflows, **latest** shares it, and **mirror** sends each desk the differences.
  **contributions** splits it by adjustment and join.

A module's tests are beside it, and AGENTS.md says where the others are.
