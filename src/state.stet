// What's saved.
import server/saved_state
import server/store
import ./album { Album }

// The album is saved whole, since its size is limited and an edit can touch any part of it.
pub data State { album: Album = Album() }

pub State is store.Tables

pub State is saved_state.Stored {
  // The rules are claims on Album, which no other module can edit.
  fn rules(_before: State, _after: State, edit _tx: saved_state.Tx) {}
}

pub const database = saved_state.Database<State>.new()
