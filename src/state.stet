// The stored data, and the rules that every change to it follows.
import server/saved_state { Tx }
import server/store

const max_series_per_artist = 100

pub type Title = Text where 1 <= it.char_count() <= 200
pub data Series { artist: Text, title: Title }

data SeriesIndexes { artist: store.Index<Text> }

SeriesIndexes is store.Indexes<Text, Series> {
  fn add_keys(edit self, _id: Text, series: Series) { @artist.add(series.artist) }
}

pub type State { series: store.Table<Text, Series, store.InMemory, SeriesIndexes> = store.Table() }

pub State is store.Tables

pub const database = saved_state.Database<State>.new()

// Returns the id of a new series, whose artist is the member that the change is for.
pub fn State.add_series(edit self, edit tx: Tx, title: Title) -> Text {
  id = tx.new_id()
  @series.insert(id, Series { artist: tx.user_id, title })
  id
}

// The series that a member works on, each with its id.
pub fn State.series_of(self, member: Str) -> List<(Text, Series)> {
  @series.all_with_key(it => it.artist, member).to_list()
}

pub State is saved_state.Stored {
  keeps_members = true

  fn rules(before: State, after: State, edit tx: Tx) {
    // A new table won't compile until it's listed here.
    State { series } = after

    own_series = series.all_old_rows(before.series, row => row.artist == tx.user_id)
      and series.all_new_values(before.series, row => row.artist, id => id == tx.user_id)
    tx.guard_rule("only its artist changes a series", own_series)

    tx.guard_rule(
      "an artist's series are within the quota",
      series.count_by(it => it.artist, tx.user_id) <= max_series_per_artist,
      message: "You have too many series.",
    )
  }
}
