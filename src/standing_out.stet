// The stretches of an edition on which many of its readers lingered.
import ./totals { PanelTotals }

// Panels are numbered from 1, and both ends are included.
pub data Run { from: Int, to: Int }

fn stands_out(panel: PanelTotals) -> Bool {
  panel.lingerers >= 2 and 3 * panel.lingerers >= panel.reach
}

// Returns each whole run of panels that stand out, from top to bottom.
pub fn runs(panels: [PanelTotals]) -> List<Run> {
  var found = List<Run>(), from = 1
  for i, panel in panels {
    number = i + 1
    if not stands_out(panel) {
      from = number + 1
    } else if number == panels.size or not stands_out(panels[i + 1]) {
      found.push(Run { from, to: number })
    }
  }

  found
}
