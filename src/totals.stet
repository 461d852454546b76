// The running totals of an edition's readings, so that a report needn't visit every reader.
import server/store
import ./reading { Attention, Reading }

pub data PanelTotals {
  reach: Int = 0,
  view_ms: Int = 0,
  rereaders: Int = 0,
  rereads: Int = 0,
  lingerers: Int = 0,
}

// `by_furthest[n]` counts the readers whose furthest panel is number n. So it starts with those who
// have read nothing, and ends with those who have finished.
pub type Totals {
  pub readonly panels: List<PanelTotals>,
  pub readonly by_furthest: List<Int>,
  pub readonly active_ms: Int = 0,
}
  claim @by_furthest.size == @panels.size + 1
  claim @panels.sum(panel => panel.view_ms) == @active_ms

pub Totals is store.Row

pub fn Totals.new(panel_count: Size) -> Totals {
  claim result.panels.size == panel_count and result.is_tally_of([])

  Totals {
    panels: List.filled(panel_count, PanelTotals {}),
    by_furthest: List.filled(panel_count + 1, 0),
  }
}

pub fn Totals.readers(self) -> Int { @by_furthest.sum() }

pub fn Totals.finished(self) -> Int { @by_furthest[@panels.size] }

// Whoever got as far as the panel at index `i`, and isn't in its reach, has skipped it.
pub fn Totals.skipped(self, i: Size) -> Int {
  require i < @panels.size

  @by_furthest[i + 1..].sum() - @panels[i].reach
}

// Counts a reader's latest reading in place of their earlier one, if they had one.
pub fn Totals.replace(edit self, earlier: Reading?, latest: Reading) {
  require latest.panels.size == @panels.size
  require if earlier is some(it) { it.panels.size == @panels.size }

  claim @follows(old self, earlier, latest)
  claim if earlier == latest { self == old self }

  // A reader who resumes is still one reader.
  claim @by_furthest.sum() == (old @by_furthest).sum() + if earlier is none { 1 } else { 0 }

  // Once they finish, they no longer count where they had stopped, or at any other stop.
  claim if latest.is_finished() and earlier is some(it) {
    every n in 0..@panels.size {
      @by_furthest[n] == (old @by_furthest)[n] - if n == it.furthest() { 1 } else { 0 }
    }
  }

  // They add nothing to the reach of a panel that they haven't read.
  claim every i in 0..@panels.size {
    if latest.panels[i].reads == 0 { @panels[i].reach <= (old @panels)[i].reach }
  }

  if earlier is some(it) { @add(it, times: -1) }

  // Proving each half by itself saves a long search.
  prove @follows(old self, earlier, none) by { cases earlier }
  spec without_reader = self
  @add(latest, times: 1)
  prove @follows(without_reader, none, latest)
}

fn Totals.add(edit self, reading: Reading, times: Int) {
  require reading.panels.size == @panels.size

  for i, attention in reading.panels {
    invariant @panels.sum(panel => panel.view_ms)
      == @active_ms + times * reading.panels[..i].sum(panel => panel.view_ms)

    edit panel = @panels[i]
    panel.view_ms += times * attention.view_ms
    if attention.reads > 0 { panel.reach += times }
    if attention.has_lingered { panel.lingerers += times }
    if attention.reads > 1 {
      panel.rereaders += times
      panel.rereads += times * (attention.reads - 1)
    }
  }

  @by_furthest[reading.furthest()] += times
  @active_ms += times * reading.active_ms
}

// Whether every figure has moved from `before` by just the difference between one reader's
// `earlier` and `latest` readings. It checks `replace`, so it mustn't share code with it.
pub fn Totals.follows(self, before: Totals, earlier: Reading?, latest: Reading?) -> Bool {
  if before.panels.size != @panels.size { return false }
  if latest is some(it) and it.panels.size != @panels.size { return false }

  (was_at, is_at) = (earlier.map(it => it.furthest()), latest.map(it => it.furthest()))
  stops_follow = every n in 0..@by_furthest.size {
    i128(@by_furthest[n]) - before.by_furthest[n] == one_if(is_at == n) - one_if(was_at == n)
  }

  stops_follow and every i in 0..@panels.size {
    @panels[i].follows(before.panels[i], attention_to(earlier, i), attention_to(latest, i))
  }
}

fn PanelTotals.follows(self, before: PanelTotals, was: Attention, now: Attention) -> Bool {
  i128(@reach) - before.reach == one_if(now.reads >= 1) - one_if(was.reads >= 1)
    and i128(@view_ms) - before.view_ms == now.view_ms - was.view_ms
    and i128(@rereaders) - before.rereaders == one_if(now.reads >= 2) - one_if(was.reads >= 2)
    and i128(@rereads) - before.rereads == max(now.reads, 1) - max(was.reads, 1)
    and i128(@lingerers) - before.lingerers == one_if(now.has_lingered) - one_if(was.has_lingered)
}

fn attention_to(reading: Reading?, panel: Int) -> Attention {
  reading?.panels.get(panel) else Attention { view_ms: 0, reads: 0 }
}

fn one_if(condition: Bool) -> Int {
  if condition { 1 } else { 0 }
}

// Whether these are the totals of just these readings, counted from scratch. So each reader counts
// once in the reach of each panel that they read, and once at the furthest of those.
pub spec fn Totals.is_tally_of(self, readings: [Reading]) -> Bool {
  stops_match = every n in 0..@by_furthest.size {
    @by_furthest[n] == readings.count(it => it.furthest() == n)
  }

  stops_match and every i, panel in @panels {
    panel.reach == readings.count(it => attention_to(it, i).reads > 0)
      and panel.view_ms == readings.sum(it => attention_to(it, i).view_ms)
      and panel.rereaders == readings.count(it => attention_to(it, i).reads > 1)
      and panel.rereads == readings.sum(it => max(attention_to(it, i).reads - 1, 0))
      and panel.lingerers == readings.count(it => attention_to(it, i).has_lingered)
  }
}

// Totals that follow each reading stay a true tally, whether a reader is new or resumes.
pub proof fn stays_a_tally(before: Totals, after: Totals, readings: [Reading], latest: Reading) {
  require before.is_tally_of(readings)
  claim if after.follows(before, none, latest) { after.is_tally_of(readings + [latest]) }
  claim every reader, earlier in readings {
    if after.follows(before, earlier, latest) {
      after.is_tally_of(readings.with_item_at(reader, latest))
    }
  }
}

// In a true tally, each reader has read a panel, skipped it or not got that far, and just one of
// those.
pub proof fn counts_each_reader_one_way(totals: Totals, readings: [Reading], i: Size) {
  require totals.is_tally_of(readings) and i < totals.panels.size
  require every reading in readings { reading.panels.size == totals.panels.size }
  claim totals.skipped(i) == readings.count(it => has_skipped(it, i))
  claim totals.panels[i].reach + totals.skipped(i) + readings.count(it => not has_read_from(it, i))
    == readings.size

  stops_add_up(totals, readings, i + 1)
}

proof fn stops_add_up(totals: Totals, readings: [Reading], from: Size) {
  require from <= totals.by_furthest.size
  require every n, count in totals.by_furthest { count == readings.count(it => it.furthest() == n) }
  require every reading in readings { reading.furthest() < totals.by_furthest.size }
  decreases totals.by_furthest.size - from
  claim totals.by_furthest[from..].sum() == readings.count(it => it.furthest() >= from)

  if from < totals.by_furthest.size { stops_add_up(totals, readings, from + 1) }
}

spec fn has_skipped(reading: Reading, panel: Int) -> Bool {
  attention_to(reading, panel).reads == 0 and has_read_from(reading, panel + 1)
}

// Whether they've read this panel or a later one.
spec fn has_read_from(reading: Reading, panel: Int) -> Bool {
  any i, attention in reading.panels { i >= panel and attention.reads > 0 }
}

// Lingerers are different people who read the panel, so one reader can't make two.
pub proof fn lingerers_have_read(totals: Totals, readings: [Reading], i: Size) {
  require totals.is_tally_of(readings) and i < totals.panels.size
  claim 0 <= totals.panels[i].lingerers <= totals.panels[i].reach <= readings.size
}
