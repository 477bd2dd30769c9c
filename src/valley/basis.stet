// An adjustment's basis, which says whether fresh forecasts have outdated it. No other code reads
// or writes `bases`.
//
// Only a forecast changes `automatic`. So until the next one, an adjustment that was just made or
// rescaled needs no entry in `bases`, and its basis is `automatic` itself. That's also how data
// from before bases gets them, since it opens with no entries.
part of valley

// The automatic flows in the hours that it touches, as they were when it was made or last rescaled.
fn Valley.basis(self, adjustment: Adjustment) -> Series {
  claim result.start == adjustment.touched().start
  claim result.flows.size == adjustment.touched().end - result.start
  claim every at, flow in result.flows { flow == @basis_at(adjustment.label, result.start + at) }

  touched = adjustment.touched()
  source = @bases.get(adjustment.label) else @automatic
  flows = List.filled_by(touched.size(), at => source.at_or_dry(touched.start + at))
  Series { start: touched.start, flows }
}

// Call this whenever a label's adjustment is made, rescaled or withdrawn. Even a new label may have
// an entry, since older builds left one behind at a withdrawal.
fn Valley.reset_basis(edit self, label: Name) { _ = @bases.swap_remove(label) }

// Call this before `automatic` changes. It leaves no entry for an adjustment that has gone.
fn Valley.set_bases_aside(edit self) { @bases = @all_bases() }

fn Valley.all_bases(self) -> Map<Name, Series> {
  claim every made in @adjustments {
    result.get(made.label) is some(basis)
      and every hour in made.touched().start..made.touched().end {
        basis.at_or_dry(hour) == @basis_at(made.label, hour)
      }
  }

  var bases = Map<Name, Series>()
  for adjustment in @adjustments { bases[adjustment.label] = @basis(adjustment) }
  bases
}

fn Valley.is_outdated(self, adjustment: Adjustment) -> Bool {
  claim result == @has_left_basis(adjustment)

  basis = @basis(adjustment)
  highest = basis.flows.max() else panic("an adjustment touches at least one hour")
  for at, flow in basis.flows {
    if 4 * (@automatic.at_or_dry(basis.start + at) - flow).abs() > highest { return true }
  }

  false
}

// ## What a basis has to be

spec fn Valley.basis_at(self, label: Name, hour: CodeHour) -> Flow {
  if @bases.get(label) is some(basis) { basis.at_or_dry(hour) } else { @automatic.at_or_dry(hour) }
}

// Each adjustment has the basis that it had, except that `renewed` has today's automatic flows.
pub spec fn keeps_bases(before: Valley, after: Valley, renewed: Name?) -> Bool {
  every made in after.adjustments {
    every hour in made.touched().start..made.touched().end {
      after.basis_at(made.label, hour)
        == if made.label == renewed {
          after.automatic.at_or_dry(hour)
        } else {
          before.basis_at(made.label, hour)
        }
    }
  }
}

// In some hour that it touches, the automatic flow differs from the basis by more than a quarter
// of every flow in the basis.
spec fn Valley.has_left_basis(self, adjustment: Adjustment) -> Bool {
  (label, span) = (adjustment.label, adjustment.touched())
  any hour in span.start..span.end {
    change = @automatic.at_or_dry(hour) - @basis_at(label, hour)
    every other in span.start..span.end { 4 * max(change, -change) > @basis_at(label, other) }
  }
}
