// Keeps one desk's copy of the board up to date. An update is the difference from what that desk
// was last sent, so a slow desk skips revisions, and nothing piles up for it.
import ./board { Board, Notice }
import ./lines
import ./units { Hour, Name, hour_text }

pub type Mirror { revision: Int? = none, shown: Frozen<Board>? = none }

pub fn Mirror.new() -> Mirror { Mirror {} }

pub fn Mirror.is_at(self, revision: Int) -> Bool { @revision == revision }

// Returns the update to send. There's no board until the first forecast.
pub fn Mirror.advance(edit self, revision: Int, take board: Frozen<Board>?) -> Text {
  body = if board is some(latest) { changes(@shown, latest) } else { "" }
  @revision = revision
  @shown = board
  "UPDATE {revision}\n{body}END\n"
}

fn changes(shown: Frozen<Board>?, board: Board) -> Text {
  var text = ""
  window = board.window
  if shown is some(before) and before.window == window {
    for name, inflow in board.inflows {
      old_inflow = before.inflows.get(name) else panic("the river doesn't change during a run")
      text.add(changed_hours(name, window.start, old_inflow, inflow))
    }
  } else {
    text.add("WINDOW {hour_text(window.start)} {window.size()}\n")
    text.add(lines.each_series("INFLOW", window.start, board.inflows))
  }

  for name, panel in board.panels {
    if shown is some(before) and before.panels.get(name) is some(old_panel) {
      if old_panel.revision == panel.revision { continue }
      text.add(changed_notices(name, old_panel.notices, panel.notices))
      if panel.fade != old_panel.fade { text.add(lines.fade(name, panel.fade)) }
    } else {
      text.add(changed_notices(name, Map(), panel.notices))
      if panel.fade > 0 { text.add(lines.fade(name, panel.fade)) }
    }
  }

  text
}

// The hours from the first that differs to the last.
fn changed_hours(reservoir: Name, start: Hour, before: [Int], after: [Int]) -> Text {
  if before == after { return "" }

  var first = 0, end = after.size
  while before[first] == after[first] { first += 1 }
  while before[end - 1] == after[end - 1] { end -= 1 }
  lines.series("INFLOW", reservoir, start + first, after[first..end])
}

fn changed_notices(valley: Name, before: Map<Name, Notice>, after: Map<Name, Notice>) -> Text {
  var text = ""
  for label, _ in before {
    if not after.has(label) { text.add("GONE {valley} {label}\n") }
  }

  for label, notice in after {
    if before.get(label) != notice { text.add(lines.adjustment(valley, label, notice)) }
  }

  text
}
