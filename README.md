# River Forecast Desk

A TCP server where forecasters scale, shift and redraw the flows of their own valleys, and every
desk sees the effect arrive at each reservoir downstream. Adjustments carry over to each fresh
automatic forecast, and are flagged as it outdates them, or as measurements overtake or contradict
them. A valley's forecast can also be joined to its gauge, so that the flow doesn't jump where the
readings end.

## Run it

    stet build
    export TOKENS=model:example-token-for-model,ann:example-token-for-ann
    tmp/main --listen 127.0.0.1:7400 --river example/river.json

`TOKENS` lists `name:token` pairs. Make each real token from 16 random bytes, and since there's no
TLS, listen on a private network or behind a tunnel. Data is saved in the folder that `DATA` names,
or else in `data`. If there's no saved data there, the server starts empty. Once it has data that
matters, set `DATA_THERE=1`, and it will refuse to start without it.

Connect with any line client, such as `nc 127.0.0.1 7400`. Lines marked `>` are the ones you type.
First, as the automatic feed:

    > LOGIN example-token-for-model
    OK model
    > FORECAST 2026-05-01T00 alder=0,40,80,40,0,0,0,0 birch=2,2,2,2,2,2,2,2
    OK 1

Then, on a second connection, as a forecaster:

    > LOGIN example-token-for-ann
    OK ann
    > WATCH
    OK 1
    UPDATE 1
    WINDOW 2026-05-01T00 8
    INFLOW high-dam 2026-05-01T00 0,0,10,40,60,40,10,0
    INFLOW low-dam 2026-05-01T00 0,1,2,7,27,52,52,27
    END
    > SCALE alder wetter 2026-05-01T01 2026-05-01T03 1.5
    OK 2
    UPDATE 2
    INFLOW high-dam 2026-05-01T02 15,60,90,60,15
    INFLOW low-dam 2026-05-01T03 9.5,39.5,77,77,39.5
    ADJUSTMENT alder wetter 1 ann live 2026-05-01T01 2026-05-01T03 scale 1.5
    END
    > CONTRIBUTIONS low-dam
    BASE 604800
    PART alder wetter 279000
    TOTAL 883800
    OK 2
    > BALANCE
    BALANCE at-start=0 entered=921600 left=883800 at-end=37800
    OK 2

## The river file

[example/river.json](example/river.json) describes this river:

    alder ── high-dam ──┐
               birch ── fork ── low-dam

A site is a `valley`, a `junction` or a `reservoir`. Water enters only at valleys, so give a
reservoir's own catchment a valley too. It goes down a `reach` to the site named by `to`, and leaves
the river at a site with no `to`. One hour's water starts to arrive after `delay` hours, and is
spread over consecutive hours in proportion to the whole numbers in `weights`. With no `reach`, it
all arrives at once.

A valley's `forecasters` may adjust or join it, the `feeds` may send forecasts and measurements, and
anyone with a token may look.

## The protocol

A request is one line, and the first is `LOGIN token`. A reply is any lines of data and then
`OK revision`, or else `ERR code explanation`. The revision counts the changes so far. A bad login,
an overlong line or a line that isn't a command closes the connection.

Hours are in UTC, and `first last` includes both. `flows` are hourly means in m³/s, with up to three
decimals and commas between them. Volumes are in m³. The *window* runs from the start of the latest
forecast to the last hour that has one.

| Change | What it does |
|-|-|
| `FORECAST first valley=flows …` | Replaces these hours in every valley, and reapplies the adjustments. It's `ERR stale` if it starts before the last one did, and `ERR future` if it starts more than 3 hours after the hour on the server's clock. |
| `MEASURE valley first flows` | Records or corrects measured flows. |
| `RETRACT valley first last` | Takes back the readings in up to 384 hours, as if they'd never been measured, so a status can go back. Only feeds may send it. If there are none, it's `ERR no_reading`. |
| `SCALE valley label first last factor` | Multiplies these hours. |
| `SHIFT valley label first last hours` | Moves them later, or earlier if negative. It touches them, the hours where they land and any in between. |
| `REDRAW valley label first flows` | Replaces these hours. |
| `RESCALE valley label factor` | Gives a scale a new factor, as under [Rescaling](#rescaling). |
| `WITHDRAW valley label` | Removes an adjustment. If a later shift touches its hours, withdraw that first. |
| `JOIN valley fade` | Sets how many hours a reading's gap takes to fade, as under [Joins](#joins). |

An adjustment has to lie inside the window, and a valley's adjustments apply in the order that they
were made. A change is on disk before its `OK`. After `ERR unsure` or a lost reply, send the
adjustment again: a valley can't have two with the same `label`, so it won't apply twice.
`ERR exists` says that it's there: the adjustment with that label now has you as its author, and the
same hours and change. Any other use of the label is `ERR label_taken`, even if yours was saved and
has since been rescaled to another factor or by someone else.

A shift replaces the flows where its hours land. Every other hour that it touches holds one flow:
that of `first` if the shift is later, and that of `last` if it's earlier. That's the hour's forecast
with the earlier adjustments applied, never a measurement. So a shift may change the valley's volume,
and the difference shows in its `PART` and `EFFECT`. Choose the flood from the foot of its rise to
the end of its recession, so that the flow that's held and those that are replaced are low ones.

| Question | Lines of the answer |
|-|-|
| `INFLOWS` | `INFLOW reservoir first flows` |
| `FLOWS valley [first last]` | `FLOW`, `AUTOMATIC` and `MEASURED`, each with `valley first flows`, for these hours or else the window. They may lie anywhere from the river's longest travel time (24 hours at least) before the window's start to its end, and any other is `ERR outside`. An unmeasured hour is `-`, and one with no forecast has an automatic flow of 0. |
| `ADJUSTMENTS` | `ADJUSTMENT valley label position author status first last change`. The status is `live`, `partly_overtaken` or `overtaken`, as none, some or all of the hours that it touches are measured, or else `contradicted` or `outdated`, as below. A joined valley has `JOIN valley fade` after its adjustments. |
| `CONTRIBUTIONS reservoir [first last]` | `BASE volume` with no adjustments, a `PART valley label volume` for each one upstream, a `JOINED valley volume` for each joined valley upstream, and `TOTAL volume`. A part is what that adjustment adds to those before it, and `JOINED` is what the join adds to them all, even if 0. |
| `EFFECT valley label` | `EFFECT reservoir first flows`, which is one adjustment's part, hour by hour, at each reservoir below it. |
| `BALANCE` | The volumes in the river at the window's start and end, and those that entered and left it. |

An adjustment of any kind that would be `partly_overtaken` is `contradicted` if the gauge disagrees:

1. Take the measured hours that it touches, from 24 hours before the window's start onward.
2. Add up how far each reading is, above or below, from the adjusted forecast. That's the automatic
   forecast with all of the valley's adjustments, before measurements are laid over it. Do the same
   for the automatic forecast alone.
3. The gauge disagrees if the first sum exceeds the second by more than a tenth of the sum of those
   readings, with no rounding.

It's only a warning, and changes no flow and no refusal. It goes by what's saved now, so a reading, a
correction, a fresh forecast, or another adjustment, rescale or withdrawal in that valley can raise or
clear it. It can't say which of several overlapping adjustments is wrong, and it says nothing until
one of the adjustment's hours is measured.

An adjustment's *basis* is the automatic flows in the hours that it touches, measured or not, as they
were when it was made or last rescaled. It's `outdated` while any of those hours' automatic flows
differs from the basis by more than a quarter of the basis's highest flow, with no rounding.
`overtaken` and `contradicted` outrank that. An adjustment in older data takes the saved automatic
flows as its basis.

This too is only a warning. It can't tell whether the run has caught up with the forecaster, or only
changed, so look at `FLOWS`. If the run has caught up, a scale counts twice, and a shift can wipe out
the flood.

`WATCH` makes the connection a mirror. It gets the whole picture, and then the differences after each
change. An update runs from `UPDATE revision` to `END`, and never comes inside a reply. A slow desk
skips revisions. After each `WATCH`'s `OK`, a desk starts again from an empty picture.

| In an update | What a desk does |
|-|-|
| `WINDOW first hours` | Forgets its inflows, which follow in full. |
| `INFLOW reservoir first flows` | Overwrites these hours. |
| `ADJUSTMENT valley label …` | Adds or replaces this adjustment. |
| `GONE valley label` | Removes one that was withdrawn, or whose water has left the river. |
| `JOIN valley fade` | Sets this valley's fade. It's 0 when the join ends, and until the desk is told otherwise. |

### Rescaling

`RESCALE` replaces a scale's factor, as if it had been made with the new one, except that it takes a
new basis. So any confirmed `RESCALE` clears `outdated`. The scale keeps its label, hours and position,
and its author becomes the sender, who may be any of the valley's forecasters. It works on a scale
that began before the window, and in a valley with 100 adjustments.

It's one change with one revision, even if the factor is the same. A watching desk gets the new
`ADJUSTMENT` line and the changed inflows in one update, with no `GONE`. Sending it again never applies
a factor twice, but it can undo a colleague's work, as under [Limits](#limits).

| Refusal | When |
|-|-|
| `no_such_adjustment` | The valley has no such label. |
| `not_a_scale` | The label is a shift's or a redraw's. |
| `measured` | All of the scale's hours are measured. |
| `too_large` | The new factor, after the adjustments before it, would pass 1,000,000 m³/s. |
| `moved` | Through a later shift, it would change a flow outside the scale's hours. Withdraw that shift first. In a joined valley, flows less than `fade` hours after them may change. |

### Joins

`JOIN` needs a forecast and one of the valley's forecasters. The `fade` is a whole number from 0 to
72, or else it's `ERR bad_fade`. 0 means not joined, as every valley starts. It lasts until the
valley's next `JOIN`, and doesn't count toward the 100 adjustments.

For each unmeasured hour of a joined valley, before the window too, going by what's saved now:

1. Take the latest measured hour before it, k hours earlier. The *gap* is that reading less that
   hour's adjusted forecast.
2. If k is less than `fade`, the two hours are alike and the reading isn't before a cut-off, add
   gap × (fade − k) / fade to the unmeasured hour's adjusted forecast. What's added is rounded toward
   zero, to a whole liter per second, and the flow stops at 0 and at 1,000,000 m³/s.
3. Two hours are *alike* if their own automatic flows came from the same `FORECAST`, and just the
   same adjustments touch both. An hour with no forecast is like no other.
4. A forecast that drops any of a valley's adjustments sets a *cut-off* there, for good. That's its
   start, less the river's longest travel time (24 hours at least), less the valley's fade at that time.

So with a fade of 4, readings of `10,20,80` turn a forecast of `10,10,40,100,70,50,40` into
`10,20,80,130,90,60,40`.

Joined flows show in `FLOW`, and are routed, balanced and mirrored like any others. Adjustments,
statuses, refusals, `BASE`, `PART` and `EFFECT` go by the forecast without the join. In a joined
valley, making, rescaling or withdrawing an adjustment may also change flows less than `fade` hours
after those that it touches, and a fresh forecast keeps adjustments, forecasts and readings `fade`
hours longer. What was dropped before a `JOIN` stays dropped.

A join has its limits:

- A fresh run or an adjustment isn't joined until one of its own hours is measured, since it may
  already allow for the gap. Until then, the flow can still jump where it begins.
- Hours are alike by their own automatic flows, and not by where a shift took their water from. So
  under a shift to later hours, a gap measured against an older run can be carried into a fresher
  run's flows, and so count twice.
- An adjustment of the coming hours ends the gap that was carried into them, so scaling up can lower
  the flow. Scaling the `130,90,60` above by 1.1 gives `110,77,55`. The scale's `PART` still shows
  water added, and the loss shows in `JOINED`.
- A join can't tell an early flood from a bigger one. If the flood is only early, shift it.
- It carries a drowned gauge's zeros forward like any reading, until a feed sends `RETRACT`.
- It can carry the gap of a reading that's too old for `FLOWS` to show, by less than `fade` hours.
  A feed can still `RETRACT` such a hidden reading.
- Drops by older builds set no cut-off. So in older data, a longer fade can still take a dropped
  adjustment for a gap.

Data from before joins opens with nothing joined. Its window counts as one `FORECAST`, and its earlier
hours are like no other. An older build can't open what this one has saved.

### Limits

A river has up to 200 sites of each kind, and water leaves it within 50 reaches and 240 hours. A
forecast has up to 384 hours, and a valley 100 adjustments. With all of those at once and 20 desks
watching, a change to one valley takes about 50 ms, and a fresh forecast about a second.
`CONTRIBUTIONS` takes a millisecond for each adjustment there, so 20 seconds, while other desks carry on.
An account's `CONTRIBUTIONS` run one at a time, and one that waits ten minutes gets `ERR busy`.

The desk doesn't protect you from these:

- An hour with no forecast or measurement is dry, and nothing warns of it. That includes the hours
  between two forecasts, so if the feed misses a run, a steady river seems to dip. It also includes
  those before the first forecast, and those of a valley that's new to the river file. To put water in
  such hours, measure them.
- A forecast that's dated up to 3 hours ahead by mistake still gets through. The window then moves to
  its start, and runs that start earlier are `ERR stale`. A window that's already saved stays, however
  far ahead it is.
- A withdrawn shift can't be made again once the window has passed its first hour. That's
  `ERR outside`, so think before you withdraw one to get past `ERR moved`.
- `RESCALE` and `WITHDRAW` act on whatever has the label now. So if you send one again after a lost
  reply, it can replace a colleague's newer factor, or remove their new adjustment with that label. A
  resent `RESCALE` also clears `outdated`, even if a forecast arrived in between. Look at
  `ADJUSTMENTS` before you resend either.

## What's proved

**Water**
- Routing never creates or loses water. What was in the river plus what entered equals what left
  plus what's still in it, for each valley and for the whole river.
- No saved water from before the window is missed. Routing from any further back would give the same
  inflows, balance, contributions and effects.
- Each valley's water follows the reaches in the river file to the river's end, and arrives nowhere
  else. A reservoir's inflow is the sum of what arrives from all the valleys.

**Edits**
- Making, rescaling or withdrawing an adjustment keeps to its hours: it changes flows only in its own
  valley, and only in the hours that it touches. In a joined valley, it may also change those less
  than `fade` hours after them. For `RESCALE`, this is checked on every call.
- Such an edit changes inflows only below its valley, and only once the delays down to there have
  passed.
- No adjustment changes a measurement, and a valley's flow in a measured hour is the measurement.
- A scale, a shift or a redraw gives the flows described above, rounded and limited as NOTES.md
  says.
- A forecaster's adjustment in the window is accepted if its label is new, it has an unmeasured hour,
  its valley's forecast reaches that far and it's within the limits. The answer is `ERR exists` just
  when that very adjustment is there, in the sender's name, and `ERR label_taken` just when another has
  its label.
- Every flow that a shift puts in an hour comes from one of the chosen hours. It keeps hours in
  their order, so it can't swap a flood's rise and fall.
- A confirmed adjustment, withdrawal, join, measurement or retraction changes the valley just as it
  asked, and a forecast sets the window as described above.
- A confirmed `RESCALE` is one revision. It replaces that scale's factor, author and basis, and
  nothing else in the valley. So apart from `outdated`, the flows, statuses and contributions are those
  of a scale made with the new factor.
- Unless its factor is too large, a forecaster's `RESCALE` is accepted just when the scale has an
  unmeasured hour and the change keeps to its hours. It always keeps to them if the factor is the
  same, or if no later shift touches hours both inside and outside the scale's.
- A valley always has room for measurements of the hours that it has a forecast for.

**Joins and retractions**
- A joined valley's flows follow the rule above, and those are the flows that are routed. Each
  `FORECAST`'s hours are marked as one run, apart from all others. Marking the hours of data from
  before joins is only tested.
- A join changes no measured hour, and moves any other only in the direction of the latest earlier
  reading's gap, never by more than that gap.
- A forecast sets a cut-off as described above, and nothing else moves one. Just after a forecast,
  every hour that any fade could carry a gap from has the adjusted forecast that it would have if that
  forecast had dropped nothing.
- After a `RETRACT`, the flows and statuses are those of a valley with the same forecasts, adjustments,
  join and other readings, in which those hours were never measured.

**Fresh forecasts**
- No command moves the window's start more than 3 hours past the clock's hour, and no forecast within
  that limit is `ERR future`. Reading the clock is only tested.
- A fresh forecast loses no measurement or adjustment in the hours that still matter. Those begin
  before its start by the river's longest travel time (a day at least) plus the valley's fade.
- What it drops makes no difference to those hours, up to the last that has a forecast: neither to
  their flows without the join, nor to the forecasts that their readings are compared with.
- It changes no flow before its start whose water may still be in the river, joined or not. The
  exception is a valley with a shift to earlier hours that straddles that start, since the shift
  brings the fresh flows back across it.
- It keeps the forecasts and measurements of the 240 + `fade` hours before its start, whatever the
  river.
- It changes no measurement that it keeps, and drops none in the hours of an adjustment that it
  keeps. It leaves alone a valley that's out of the river file.

**What desks see**
- The *board*, which is the picture that desks share, has the routed inflows, each valley's fade, and
  each adjustment's label, position and status. The author, hours and change that it lists for an
  adjustment, such as a scale's factor, are only tested.
- The board says `contradicted` just when the rule above does, and never if the adjusted forecast
  matches every reading in the adjustment's hours.
- The board says `outdated` just when the rule above does. Making or rescaling an adjustment takes
  that moment's automatic flows as its basis, and no other change alters it.
- `EFFECT` is what an adjustment adds to those before it, and its `PART` is the sum of that over the
  hours asked for. `JOINED` is what a join adds. The base, the parts and the joins add up to the
  total, which is the sum of the inflows.

**Who may do what**
- A connection runs no command and fetches nothing from the store until its token is accepted, and
  its commands run as that token's owner. That a stranger sees none of the board isn't proved, since
  the board is kept outside the store.
- Only a valley's forecasters can adjust it, rescale in it, withdraw from it or join it, and only
  feeds can send forecasts or measurements, or take readings back.

### Where the proofs stop

- They start from a parsed request, and end at the figures, before those are picked for an answer and
  written as lines.
- They're about calls that return, and take the word of Stet's libraries for the store and for
  checking tokens.
- What a fresh forecast drops is proved harmless to the flows just after it, but not to each `PART`
  or `EFFECT`, or to the flows after a later withdrawal or `RESCALE`.
- The server builds each board from an earlier one. The proof of that assumes that it's handed an
  earlier board of the same river, and leaves out the time from adding a valley to the river file
  until the next forecast.

## What's checked at run time

Arithmetic is checked for overflow. The store also refuses any change that alters a valley without a
new revision, loses a measurement that the window hasn't passed outside a `RETRACT`'s own hours, or
changes a measurement along with the valley's adjustments. It's proved that no command makes such a
change.

## What's only tested

- Reading and writing lines, picking the figures for each answer, the updates that each desk is sent,
  and the adding up of the valleys' balances into the amounts that `BALANCE` shows.
- That a `contradicted` or an `outdated` reaches a watching desk in the update for its cause, and
  outlasts a restart.
- That desks see a scale's old factor or its new one, and never both or neither, even after a crash.
- Which measurements, retractions, joins and river files are accepted, a forecast's other refusals,
  and which hours `FLOWS` will show.
- That a `SCALE` or a `RESCALE` is refused if it would pass 1,000,000 m³/s, and which `ERR` a refused
  `RESCALE` gets.
- That a fresh forecast drops every adjustment that can no longer matter, and none that a later
  withdrawal would need.
- That a dropped adjustment still shows up as no join's gap after later edits and forecasts.
- That one flood still rises once and falls once after many shifts.
- That data saved by an older build opens.
- Whole days at the desk. Generated runs compare a client's mirror, and the answer to each kind of
  question, with a plain model that forgets no adjustment, and nothing else until a `JOIN`. They use
  the example river and generated ones, which take up to nine days and whose weights round.
- That a confirmed change is on disk. Simulations cover crashes, a full or failing disk, racing desks
  and slow desks.
- The largest river, on which test/largest.py runs the built server, and checks that a flood of
  questions from one account doesn't stall another. test/fullest.py checks that a forecast is still
  saved when all of its valleys are full.

## The code in src/

- **routing**, **river** and **delivery** carry one valley's water downstream.
- **adjustment**, **join** and **valley** work out a valley's flows and statuses, and **state** saves
  them.
- **board** adds up the inflows, **latest** shares it, and **mirror** sends each desk the differences.
  **contributions** splits it by adjustment and join.
- **talk** handles a connection, with **protocol**, **commands**, **queries** and **lines**.
