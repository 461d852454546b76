// The depth map of an edition, as its artist is sent it.
import json { Json }
import ./slumps { Slump }
import ./standing_out { Run }
import ./strip { Panel }
import ./totals { Totals }

const max_drop_offs = 3

pub data PanelReport {
  panel: Int,  // Panels are numbered from 1.
  top: Int,
  bottom: Int,
  reach: Int,
  skipped: Int,
  view_ms: Int,
  lingerers: Int,
  rereaders: Int,
  rereads: Int,
  left_after: Int,
}

pub data DropOff { panel: Int, reach: Int, left_after: Int }

pub data Report {
  readers: Int,
  finished: Int,
  still_reading: Int,
  left: Int,
  left_before_reading: Int,
  active_ms: Int,
  drop_offs: List<DropOff>,
  slumps: List<Slump>,
  lingered_on: List<Run>,
  panels: List<PanelReport>,
}

pub Report is Json

// A report's first four figures, by which an artist compares editions.
pub data Headcount { readers: Int, finished: Int, still_reading: Int, left: Int }

pub fn Headcount.new(totals: Totals, still_reading: Size) -> Headcount {
  require still_reading <= totals.by_furthest[..totals.panels.size].sum()

  (readers, finished) = (totals.readers(), totals.finished())
  Headcount { readers, finished, still_reading, left: readers - finished - still_reading }
}

// Given the same totals and readers still reading, a headcount and a report agree.
pub proof fn headcount_matches_report(
  bounds: [Panel],
  totals: Totals,
  still_reading: [Int],
  count: Size,
) {
  require bounds.size > 0
    and bounds.size == totals.panels.size
    and bounds.size == still_reading.size
  require every n, here in still_reading { 0 <= here <= totals.by_furthest[n] }
  require count == still_reading.sum()
  claim Headcount(totals, count).matches(Report(bounds, totals, still_reading))
}

spec fn Headcount.matches(self, report: Report) -> Bool {
  (@readers, @finished, @still_reading, @left)
    == (report.readers, report.finished, report.still_reading, report.left)
}

// `still_reading[n]` counts the readers whose furthest panel is number n, and who are still
// reading. It has no entry for the last panel, since those readers have finished.
pub fn Report.new(bounds: [Panel], totals: Totals, still_reading: [Int]) -> Report {
  require bounds.size > 0
    and bounds.size == totals.panels.size
    and bounds.size == still_reading.size
  require every n, count in still_reading { 0 <= count <= totals.by_furthest[n] }
  claim result.panels.sum(panel => panel.view_ms) == result.active_ms

  // Each reader is counted in one way, so nobody has both finished and left.
  claim result.finished + result.still_reading + result.left == result.readers
  claim result.panels.last() is some(last) and last.left_after == 0
  claim result.finished == totals.by_furthest[bounds.size]
    and result.still_reading == still_reading.sum()

  // Each of those who left is counted in one place, which is where they stopped.
  claim result.left_before_reading + result.panels.sum(panel => panel.left_after) == result.left
  claim result.left_before_reading == totals.by_furthest[0] - still_reading[0]
  claim result.panels.size == bounds.size
  claim every n in 1..bounds.size {
    result.panels[n - 1].left_after == totals.by_furthest[n] - still_reading[n]
  }

  claim result.left >= 0 and result.left_before_reading >= 0 and result.still_reading >= 0
  claim every panel in result.panels { panel.left_after >= 0 }

  // A panel's figures are its own.
  claim every i, panel in result.panels {
    panel.panel == i + 1
      and panel.top == bounds[i].top
      and panel.bottom == bounds[i].bottom
      and panel.reach == totals.panels[i].reach
      and panel.skipped == totals.skipped(i)
      and panel.view_ms == totals.panels[i].view_ms
      and panel.lingerers == totals.panels[i].lingerers
      and panel.rereaders == totals.panels[i].rereaders
      and panel.rereads == totals.panels[i].rereads
  }

  // The drop-offs are three of the panels that lost readers, or all of them if there are fewer.
  claim result.drop_offs.size == min(result.panels.count(panel => panel.left_after > 0), 3)
  claim every drop in result.drop_offs {
    drop.left_after > 0 and any panel in result.panels {
      (drop.panel, drop.reach, drop.left_after) == (panel.panel, panel.reach, panel.left_after)
    }
  }

  claim every i in 1..result.drop_offs.size {
    (a, b) = (result.drop_offs[i - 1], result.drop_offs[i])
    a.left_after > b.left_after or (a.left_after == b.left_after and a.panel < b.panel)
  }

  // No panel that's left out of the drop-offs lost more readers than one that's in them.
  claim every panel in result.panels {
    result.drop_offs.any(drop => drop.panel == panel.panel)
      or result.drop_offs.all(drop => drop.left_after >= panel.left_after)
  }

  // The runs are found from these same figures.
  claim result.slumps == slumps.find(result.panels.map(panel => panel.left_after))
  claim result.lingered_on == standing_out.runs(totals.panels)

  left = List.filled_by(bounds.size, n => totals.by_furthest[n] - still_reading[n])
  panels = List.filled_by(bounds.size, i => PanelReport {
    panel: i + 1,
    top: bounds[i].top,
    bottom: bounds[i].bottom,
    reach: totals.panels[i].reach,
    skipped: totals.skipped(i),
    view_ms: totals.panels[i].view_ms,
    lingerers: totals.panels[i].lingerers,
    rereaders: totals.panels[i].rereaders,
    rereads: totals.panels[i].rereads,
    left_after: if i == bounds.size - 1 { 0 } else { left[i + 1] },
  })

  prove panels.map(panel => panel.left_after) == left[1..] + [0]
  prove left == [left[0]] + left[1..]

  Report {
    readers: totals.readers(),
    finished: totals.finished(),
    still_reading: still_reading.sum(),
    left: left.sum(),
    left_before_reading: left[0],
    active_ms: totals.active_ms,
    drop_offs: sharpest(panels).map(it => {
      DropOff { panel: it.panel, reach: it.reach, left_after: it.left_after }
    }),
    slumps: slumps.find(panels.map(panel => panel.left_after)),
    lingered_on: standing_out.runs(totals.panels),
    panels,
  }
}

// These go by the number of readers lost and not by their share, which would put a lone reader
// deep in the strip above hundreds near its top. Of two that tie, the earlier comes first.
fn sharpest(panels: [PanelReport]) -> List<PanelReport> {
  proved require every i, panel in panels { panel.panel == i + 1 }
  claim every i in 1..result.size {
    result[i - 1].left_after > result[i].left_after or result[i - 1].panel < result[i].panel
  }

  var losing = panels.filter(panel => panel.left_after > 0)
  losing.sort_by(panel => -panel.left_after)
  losing.truncate(max_drop_offs)
  losing
}
