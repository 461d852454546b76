// The stored data, and the rules that every change to it follows.
import error
import server/api_keys
import server/private_rows { Private }
import server/saved_state { Tx }
import server/store
import ./reading { Reading }
import ./scrolling { Event }
import ./strip { Strip }
import ./totals { Totals }

const max_series_per_artist = 100
const max_editors_per_series = 100
const max_editions_per_series = 10_000

pub type Title = Text where 1 <= it.char_count() <= 200
pub data Series { artist: Text, title: Title, editors: List<Text> = [] }

data SeriesIndexes { artist: store.Index<Text>, editor: store.Index<Text> }

SeriesIndexes is store.Indexes<Text, Series> {
  fn add_keys(edit self, _id: Text, series: Series) {
    @artist.add(series.artist)
    for editor in series.editors { @editor.add(editor) }
  }
}

pub type Role = artist | editor

pub type Episode = Int where 0 <= it <= 1_000_000  // A prologue is often episode 0.
pub type EditionName = Text where 1 <= it.char_count() <= 80
pub type EditionKey = (Text, Int, Text)  // a series' id, an episode and an edition's name

pub type ReaderId = Text where 1 <= it.size <= 128
pub type ReaderKey = (Text, Int, Text, Text)  // an EditionKey's parts, and a reader's id

pub fn series_of(edition: EditionKey) -> Str {
  claim result == edition.0

  (series, _, _) = edition
  series
}

pub fn reader_key(edition: EditionKey, reader: Str) -> ReaderKey {
  claim (result.0, result.1, result.2) == edition and result.3 == reader

  (series, episode, name) = edition
  (series, episode, name, reader)
}

pub fn edition_of(key: ReaderKey) -> EditionKey {
  (series, episode, name, _) = key
  (series, episode, name)
}

// Each edition's unfinished readings, by the time of their last event.
pub data ReadingIndexes { unfinished: store.Index<(Text, Int, Text, Int)> }

pub ReadingIndexes is store.Indexes<ReaderKey, Private<Reading>> {
  fn add_keys(edit self, key: ReaderKey, stored: Private<Reading>) {
    (series, episode, name, _) = key
    reading = stored.read_for_index(@unfinished)
    if not reading.is_finished() {
      @unfinished.add((series, episode, name, reading.last_event_ms))
    }
  }
}

// Which of the readings, in the order of their keys, are known to follow a rulebook.
pub type Progress = not_begun | through(ReaderKey) | done
pub data Recount { rulebook: List<Int> = [], progress: Progress = :not_begun }

// The owner of each Private row is its series.
pub type State {
  series: store.Table<Text, Series, store.InMemory, SeriesIndexes> = store.Table(),
  pub editions: store.Table<EditionKey, Private<Strip>, store.OnDisk> = store.Table(),
  pub events: store.Table<ReaderKey, Private<List<Event>>, store.OnDisk> = store.Table(),
  pub readings: store.Table<ReaderKey, Private<Reading>, store.OnDisk, ReadingIndexes> =
    store.Table(),
  pub totals: store.Table<EditionKey, Private<Totals>, store.OnDisk> = store.Table(),
  pub recount: Recount = Recount {},
}

pub State is store.Tables

pub const database = saved_state.Database<State>.new()

// Returns the id of a new series, whose artist is the member that the change is for.
pub fn State.add_series(edit self, edit tx: Tx, title: Title) -> Text {
  id = tx.new_id()
  @series.insert(id, Series { artist: tx.user_id, title })
  id
}

pub fn State.role(self, member: Str, series: Str) -> Role? {
  claim (result == :artist) == (@series.row(series) is some(row) and row.artist == member)
  claim if result == :editor { @series.row(series) is some(row) and row.editors.has(member) }

  row = try @series.get(series)
  if row.artist == member { :artist } else if row.editors.has(member) { :editor } else { none }
}

// The series that a member works on, each with its id.
pub fn State.series_for(self, member: Str) -> List<(Text, Series)> {
  @series.all_with_key(it => it.artist, member).to_list()
    + @series.all_with_key(it => it.editor, member).to_list()
}

pub fn State.artist_of(self, series: Str) -> Text { error.found(@series.get(series)).artist }

pub fn State.title_of(self, series: Str) -> Text { error.found(@series.get(series)).title }

pub fn State.editors_of(self, series: Str) -> List<Text> {
  error.found(@series.get(series)).editors
}

pub fn State.add_editor(edit self, series: Str, member: Str) {
  if not @series.update(series, row => { _ = row.editors.push_unique(member) }) {
    fail error.not_found()
  }
}

pub fn State.remove_editor(edit self, series: Str, member: Str) {
  if not @series.update(series, row => row.editors.retain(id => id != member)) {
    fail error.not_found()
  }
}

// Progress that was made under other rules counts for nothing.
pub fn State.recount_progress(self) -> Progress {
  if @recount.rulebook == reading.rulebook { @recount.progress } else { :not_begun }
}

pub fn State.set_recount_progress(edit self, take progress: Progress) {
  @recount = Recount { rulebook: reading.rulebook, progress }
}

// Saves a reading that today's rules gave, with the totals that count it.
pub fn State.save_reading(edit self, key: ReaderKey, take latest: Reading, take totals: Totals) {
  edition = edition_of(key)
  series: Text = series_of(edition)
  @readings.put(key, Private(series, latest))
  @totals.put(edition, Private(series, totals))
  @set_recount_progress(@recount_progress())
}

pub State is saved_state.Stored {
  keeps_members = true

  fn rules(before: State, after: State, edit tx: Tx) {
    // A new table won't compile until it's listed here.
    State { series, editions, events, readings, totals, recount } = after

    own_series = series.all_old_rows(before.series, row => row.artist == tx.user_id)
      and series.all_new_values(before.series, row => row.artist, id => id == tx.user_id)
    kept_own_series = tx.keeps_rule("only its artist changes a series", own_series)
    proved require kept_own_series

    tx.guard_rule(
      "an artist's series are within the quota",
      series.count_by(it => it.artist, tx.user_id) <= max_series_per_artist,
      message: "You have too many series.",
    )

    tx.guard_rule(
      "a series' editors are within the quota",
      series.all_new_values(
        before.series,
        row => row.editors.size,
        n => n <= max_editors_per_series,
      ),
      message: "This series has too many editors.",
    )

    by_its_people = editions.all_changes(before.editions, ((id, _, _), _, row) => {
      after.role(tx.user_id, id) is not none and row?.owner == id
    })

    kept_by_its_people =
      tx.keeps_rule("only those who work on a series register its editions", by_its_people)
    proved require kept_by_its_people

    // Readings are counted against an edition's panels, so those can't move.
    editions_fixed = editions.all_old_rows(before.editions, _ => false)
    kept_editions_fixed = tx.keeps_rule("an edition never changes", editions_fixed)
    proved require kept_editions_fixed

    few_editions = editions.all_changes(before.editions, ((id, _, _), _, _) => {
      editions.count_under(id) <= max_editions_per_series
    })

    tx.guard_rule(
      "a series' editions are within the quota",
      few_editions,
      message: "This series has too many editions.",
    )

    by_its_apps = events.all_changes(before.events, ((id, _, _, _), _, row) => {
      is_for_app_of(tx, id) and row?.owner == id
    })

    tx.guard_rule("only a series' own apps add to its events", by_its_apps)

    time_read = readings.total_change(before.readings, row => opened(row).active_ms)
    time_counted = totals.total_change(before.totals, row => opened(row).active_ms)
    tx.guard_rule("the totals' time moves by as much as the readings'", time_read == time_counted)

    each_counted = readings.all_changes(before.readings, (key, earlier, latest) => {
      was = before.totals.get(edition_of(key)) else return false
      now = totals.get(edition_of(key)) else return false
      opened(now)
        .follows(opened(was), earlier.map(row => opened(row)), latest.map(row => opened(row)))
    })

    kept_each_counted =
      tx.keeps_rule("an edition's totals follow each of its readings", each_counted)
    proved require kept_each_counted

    // Otherwise two readings that changed alike could both pass for one move of the totals.
    one_at_a_time = readings.all_changes(before.readings, (key, _, _) => {
      readings.all_changes(
        before.readings,
        (other, _, _) => other == key or edition_of(other) != edition_of(key),
      )
    })

    kept_one_at_a_time = tx.keeps_rule("an edition's readings change one at a time", one_at_a_time)
    proved require kept_one_at_a_time

    none_made_up = totals.all_changes(before.totals, (edition, was, now) => {
      if was is not none {
        return not readings.all_changes(before.readings, (key, _, _) => edition_of(key) != edition)
      }

      now is some(row)
        and editions.get(edition) is some(strip)
        and opened(row) == Totals(opened(strip).panels.size)
    })

    kept_none_made_up =
      tx.keeps_rule("totals start empty, and move only with a reading", none_made_up)
    proved require kept_none_made_up

    // A post may be saved before the recount has saved anything. If the earlier rules then came
    // back, they mustn't find their own recount still marked as done.
    marked = recount.rulebook == reading.rulebook
      or readings.all_changes(before.readings, (_, _, _) => false)
    kept_marked = tx.keeps_rule("a reading is only saved along with today's rulebook", marked)
    proved require kept_marked

    // These would double the work of each post, so they're proved and never run.
    if not tx.skips_proof {
      proved require every key: ReaderKey { after.keeps_events(before, key) }
      proved require every key: ReaderKey { after.adds_no_ancient_event(before, key) }
      proved require every key: ReaderKey {
        identical(events.row(key), before.events.row(key))
          or scrolling.is_merged(after.saved_events(key))
      }

      proved require every key: ReaderKey {
        (identical(events.row(key), before.events.row(key))
            and identical(readings.row(key), before.readings.row(key)))
          or after.has_current_reading(key)
      }
    }
  }
}

pub spec fn State.saved_events(self, key: ReaderKey) -> List<Event> {
  if @events.row(key) is some(row) { opened(row) } else { [] }
}

pub spec fn State.saved_totals(self, edition: EditionKey) -> Totals? {
  if @totals.row(edition) is some(row) { opened(row) } else { none }
}

pub spec fn State.keeps_events(self, before: State, key: ReaderKey) -> Bool {
  every event in before.saved_events(key) { @saved_events(key).has(event) }
}

// An event can't be removed, so one that's dated in seconds would spoil the figures for good.
// Earlier versions may have saved some.
spec fn State.adds_no_ancient_event(self, before: State, key: ReaderKey) -> Bool {
  every event in @saved_events(key) {
    event.at_ms >= 1_000_000_000_000 or before.saved_events(key).has(event)
  }
}

// Whether a reader's saved reading is the one that all of their saved events give. The first
// version may have saved those in another order.
spec fn State.has_current_reading(self, key: ReaderKey) -> Bool {
  strip = @editions.row(edition_of(key)) else return false
  reading = @readings.row(key) else return false
  saved = @saved_events(key)
  events = if scrolling.is_merged(saved) { saved } else { scrolling.merge(saved, []) }
  events.size > 0
    and scrolling.is_merged(events)
    and Reading(events, opened(strip)) == opened(reading)
}

// Only the rules may use this, as a claim in main.stet makes sure.
fn opened<T: Copy + Owned>(row: Private<T>) -> T {
  row.read(private_rows.read_as(row.owner)) else panic("an owner can read its row")
}

fn is_for_app_of(tx: Tx, series: Str) -> Bool {
  api_keys.list(tx.members, :team(series)).any(key => tx.user_id == "key:{key.id}")
}
