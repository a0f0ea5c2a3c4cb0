// What a reflow needs to know of the album.
part of album

proof fn locked_pictures_appear_once(album: Album) {
  claim every name: Text { locked_appearances(album.spreads, name) <= 1 }

  prove every name: Text {
    locked_appearances(album.spreads, name) <= appearances(album.spreads, name)
  }
}

// A new design has no picture that's on a locked spread, so it asks nothing of those.
proof fn locked_spreads_honor_designs(album: Album, change: Edit, edited: Selection) {
  require follows_edit(album.selection, change, edited)
  require if change is :design(_, names) {
    every name in names {
      locked_appearances(album.spreads, album.selection.meaning(name)) <= 0
    }
  }

  claim every spread in album.spreads {
    if spread.is_locked() { honors_designs(spread.layout, edited.designs) }
  }

  prove every spread in album.spreads {
    every placement in spread.layout.placements {
      if spread.is_locked() {
        locked_appearances(album.spreads, placement.picture.name) > 0
      }
    }
  }
}
