// The stretches of an edition on which many of its readers lingered.
import ./totals { PanelTotals }

// Panels are numbered from 1, and both ends are included.
pub data Run { from: Int, to: Int }

fn stands_out(panel: PanelTotals) -> Bool {
  panel.lingerers >= 2 and 3 * panel.lingerers >= panel.reach
}

// Returns each whole run of panels that stand out, from top to bottom.
pub fn runs(panels: [PanelTotals]) -> List<Run> {
  claim every i, panel in panels {
    result.any(run => run.from <= i + 1 <= run.to)
      == (panel.lingerers > 1 and panel.reach <= 3 * panel.lingerers)
  }

  // Runs don't touch, so each is whole.
  claim every run in result { 1 <= run.from <= run.to <= panels.size }
  claim every i in 1..result.size { result[i - 1].to + 1 < result[i].from }

  var found = List<Run>(), from = 1
  for i, panel in panels {
    invariant 1 <= from <= i + 1
    invariant from == i + 1 or (i < panels.size and stands_out(panels[i]))
    invariant every run in found { 1 <= run.from <= run.to <= i }
    invariant every k in 0..i {
      stands_out(panels[k]) == (from <= k + 1 or found.any(run => run.from <= k + 1 <= run.to))
    }

    invariant every run in found {
      run.to + 1 < from or (from == i + 1 and (i == panels.size or not stands_out(panels[i])))
    }

    number = i + 1
    if not stands_out(panel) {
      from = number + 1
    } else if number == panels.size or not stands_out(panels[i + 1]) {
      found.push(Run { from, to: number })
      from = number + 1
    }
  }

  found
}
