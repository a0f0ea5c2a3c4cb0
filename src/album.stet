// The album, and the edits that people make to it.
import server/store
import ./selection { Edit, Selection }

pub type Album {
  pub readonly selection: Selection = Selection(),
  pub readonly revision: Int = 0,  // how many edits have been accepted
}

pub Album is store.Row

pub fn Album.new() -> Album { Album {} }

pub fn Album.select(edit self, change: Edit) {
  @selection.apply(change)
  @revision += 1
}
