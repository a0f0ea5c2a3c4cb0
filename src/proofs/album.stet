// What a reflow needs to know of the album.
part of album

proof fn locked_pictures_appear_once(album: Album) {
  claim every name: Text { locked_appearances(album.spreads, name) <= 1 }

  prove every name: Text {
    locked_appearances(album.spreads, name) <= appearances(album.spreads, name)
  }
}
