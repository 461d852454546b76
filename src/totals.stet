// The running totals of an edition's readings, so that a report needn't visit every reader.
import server/store
import ./reading { Reading }

pub data PanelTotals { reach: Int = 0, view_ms: Int = 0, rereaders: Int = 0, rereads: Int = 0 }

// `by_furthest[n]` counts the readers whose furthest panel is number n. So it starts with those who
// have read nothing, and ends with those who have finished.
pub type Totals {
  pub readonly panels: List<PanelTotals>,
  pub readonly by_furthest: List<Int>,
  pub readonly active_ms: Int = 0,
}
  claim @by_furthest.size == @panels.size + 1
  claim @panels.sum(panel => panel.view_ms) == @active_ms

pub Totals is store.Row

pub fn Totals.new(panel_count: Size) -> Totals {
  Totals {
    panels: List.filled(panel_count, PanelTotals {}),
    by_furthest: List.filled(panel_count + 1, 0),
  }
}

pub fn Totals.readers(self) -> Int { @by_furthest.sum() }

pub fn Totals.finished(self) -> Int { @by_furthest[@panels.size] }

// Counts a reader's latest reading in place of their earlier one, if they had one.
pub fn Totals.replace(edit self, earlier: Reading?, latest: Reading) {
  require latest.panels.size == @panels.size
  require if earlier is some(it) { it.panels.size == @panels.size }

  // A reader who resumes is still one reader.
  claim @by_furthest.sum() == (old @by_furthest).sum() + if earlier is none { 1 } else { 0 }

  // Once they finish, they no longer count where they had stopped, or at any other stop.
  claim if latest.is_finished() and earlier is some(it) {
    every n in 0..@panels.size {
      @by_furthest[n] == (old @by_furthest)[n] - if n == it.furthest() { 1 } else { 0 }
    }
  }

  // They add nothing to the reach of a panel that they haven't read.
  claim every i in 0..@panels.size {
    if latest.panels[i].reads == 0 { @panels[i].reach <= (old @panels)[i].reach }
  }

  if earlier is some(it) { @add(it, times: -1) }
  @add(latest, times: 1)
}

fn Totals.add(edit self, reading: Reading, times: Int) {
  require reading.panels.size == @panels.size

  for i, attention in reading.panels {
    invariant @panels.sum(panel => panel.view_ms)
      == @active_ms + times * reading.panels[..i].sum(panel => panel.view_ms)

    edit panel = @panels[i]
    panel.view_ms += times * attention.view_ms
    if attention.reads > 0 { panel.reach += times }
    if attention.reads > 1 {
      panel.rereaders += times
      panel.rereads += times * (attention.reads - 1)
    }
  }

  @by_furthest[reading.furthest()] += times
  @active_ms += times * reading.active_ms
}
