// The stored tables.
import server/saved_state
import server/store
import ./matrix { Matrix }
import ./series { Checkpoint, CheckpointId, Series, Version }

pub type Name = Text where is_name(it)

fn is_name(text: Str) -> Bool {
  1 <= text.size <= 128
    and text.bytes.all(c => c is 'a'..='z' | 'A'..='Z' | '0'..='9' | '-' | '_' | '.')
}

// Each owner of a token has their own names.
pub type SeriesKey = (Text, Name)

pub type State { next_id: Int = 1, series: store.Table<SeriesKey, Series> = store.Table() }

pub State is store.Tables

pub const database = saved_state.Database<State>.new()

pub State is saved_state.Stored {
  fn rules(_before: State, _after: State, edit _tx: saved_state.Tx) {}
}

pub fn State.begin(edit self, key: SeriesKey, version: Version, matrix: Matrix) {
  var series = @series.get(key) else Series.new()
  id = CheckpointId(@next_id)
  series.begin(Checkpoint { id, version, matrix })
  if series.draft?.checkpoint.id != id { return }  // Another worker has begun it already.

  @next_id += 1
  @series.put(key, series)
}
