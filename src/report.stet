// The depth map of an edition, as its artist is sent it.
import json { Json }
import ./strip { Panel }
import ./totals { Totals }

const max_drop_offs = 3

pub data PanelReport {
  panel: Int,  // Panels are numbered from 1.
  top: Int,
  bottom: Int,
  reach: Int,
  view_ms: Int,
  rereaders: Int,
  rereads: Int,
  left_after: Int,
}

pub data DropOff { panel: Int, reach: Int, left_after: Int }

pub data Report {
  readers: Int,
  finished: Int,
  still_reading: Int,
  left: Int,
  left_before_reading: Int,
  active_ms: Int,
  drop_offs: List<DropOff>,
  panels: List<PanelReport>,
}

pub Report is Json

// `recent[n]` counts the readers whose furthest panel is number n, and who were seen too recently
// to say that they've left. It has no entry for the last panel, since those readers have finished.
pub fn Report.new(bounds: [Panel], totals: Totals, recent: [Int]) -> Report {
  require bounds.size > 0 and bounds.size == totals.panels.size and bounds.size == recent.size
  claim result.panels.sum(panel => panel.view_ms) == result.active_ms

  // Each reader is counted in one way, so nobody has both finished and left.
  claim result.finished + result.still_reading + result.left == result.readers
  claim result.panels.last() is some(last) and last.left_after == 0

  left = List.filled_by(bounds.size, n => totals.by_furthest[n] - recent[n])
  panels = List.filled_by(bounds.size, i => PanelReport {
    panel: i + 1,
    top: bounds[i].top,
    bottom: bounds[i].bottom,
    reach: totals.panels[i].reach,
    view_ms: totals.panels[i].view_ms,
    rereaders: totals.panels[i].rereaders,
    rereads: totals.panels[i].rereads,
    left_after: if i == bounds.size - 1 { 0 } else { left[i + 1] },
  })

  Report {
    readers: totals.readers(),
    finished: totals.finished(),
    still_reading: recent.sum(),
    left: left.sum(),
    left_before_reading: left[0],
    active_ms: totals.active_ms,
    drop_offs: sharpest(panels).map(it => {
      DropOff { panel: it.panel, reach: it.reach, left_after: it.left_after }
    }),
    panels,
  }
}

// These go by the number of readers lost and not by their share, which would put a lone reader
// deep in the strip above hundreds near its top. Of two that tie, the earlier comes first.
fn sharpest(panels: [PanelReport]) -> List<PanelReport> {
  var losing = panels.filter(panel => panel.left_after > 0)
  losing.sort_by(panel => -panel.left_after)
  losing.truncate(max_drop_offs)
  losing
}
