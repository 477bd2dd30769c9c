// What's known about the flow out of one valley. It has three layers, which are kept apart: the
// automatic forecast, the adjustments in the order that they were made, and the measurements on
// top. Joined flows and statuses are worked out from those and never saved. What is saved for them
// is what the layers can't tell: for a join, its fade, the runs and the cut-off, and for a status,
// the bases.
part valley/flows, valley/join, valley/runs, valley/status, valley/basis
part valley/readings, valley/edits, valley/rescale, valley/forecast, valley/bearing

import server/store
import ./adjustment { Adjustment, Factor }
import ./refusal { Refusal }
import ./routing { max_travel_hours }
import ./series { Series }
import ./units { CodeHour, Flow, Hour, Name, Span, max_flow }

pub type Valley {
  pub readonly automatic: Series = Series {},
  pub readonly adjustments: List<Adjustment> = [],
  pub readonly measured: Map<Hour, Flow> = Map(),
  pub readonly fade: Fade = 0,

  // For each hour of `automatic`, a number for the FORECAST that it came from, if any did.
  pub readonly runs: List<Int?> = [],

  // The bases that a forecast has set aside, by label. valley/basis.stet explains the others.
  pub readonly bases: Map<Name, Series> = Map(),

  // Before this hour, the adjusted forecast may lack an adjustment that was dropped. So a join
  // carries no gap from there, however long its fade becomes.
  pub readonly cut_off: Hour? = none,
}
  claim every adjustment in @adjustments {
    adjustment.touched().end <= @automatic.start + @automatic.flows.size
  }

  // allow(slow-guard): a valley has at most `max_adjustments`.
  claim every at, adjustment in @adjustments {
    every earlier in 0..at { @adjustments[earlier].label != adjustment.label }
  }

pub Valley is store.Row

pub fn Valley.new() -> Valley { Valley {} }

// ## Nothing else changed

// Only a forecast changes more than one of these at once. Bases go with their adjustments.
pub spec type Aspect = readings | adjustments | fade | runs

// Each case names only the fields that may differ, so a new field is covered without being listed.
pub spec fn Valley.differs_only_in(self, other: Valley, aspect: Aspect) -> Bool {
  match aspect {
    :readings => identical(self, Valley { ..other, measured: @measured })
    :fade => identical(self, Valley { ..other, fade: @fade })
    :runs => identical(self, Valley { ..other, runs: @runs })

    // The first test is only there so that the second builds a valid Valley.
    :adjustments => @automatic == other.automatic
      and identical(self, Valley { ..other, adjustments: @adjustments, bases: @bases })
  }
}
