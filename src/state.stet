// The stored tables.
import server/saved_state
import server/store
import ./matrix { Matrix }
import ./series { Checkpoint, CheckpointId, Series, Version }

pub type Name = Text where is_name(it)

fn is_name(text: Str) -> Bool {
  1 <= text.size <= 128
    and text.bytes.all(c => c is 'a'..='z' | 'A'..='Z' | '0'..='9' | '-' | '_' | '.')
}

pub type State { next_id: Int = 1, series: store.Table<Name, Series> = store.Table() }

pub State is store.Tables

pub const database = saved_state.Database<State>.new()

pub State is saved_state.Stored {
  fn rules(_before: State, _after: State, edit _tx: saved_state.Tx) {}
}

pub fn State.begin(edit self, name: Name, version: Version, matrix: Matrix) {
  var series = @series.get(name) else Series.new()
  id = CheckpointId(@next_id)
  series.begin(Checkpoint { id, version, matrix })
  if series.draft?.id != id { return }  // Another worker has begun it already.

  @next_id += 1
  @series.put(name, series)
}
