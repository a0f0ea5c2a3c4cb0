// What the server knows of a picture. It never sees the pixels.
import ./geometry { Length, Rect }

pub const max_faces = 50
const max_word_size = 100

// A picture's name or an outfit. Everyone is sent these, so one can't hold a space or a control
// character, with which it could pass for another part of an update.
pub type Word = Text where is_word(it)

fn is_word(text: Str) -> Bool {
  if not (1 <= text.size <= max_word_size) { return false }
  for char in text.chars {
    if char.is_space() or char.is_unsafe_to_print() { return false }
  }

  true
}

pub data Picture { name: Word, width: Length, height: Length, outfit: Word, faces: List<Rect> }
  where are_valid_faces(faces, width, height)

pub fn are_valid_faces(faces: [Rect], width: Length, height: Length) -> Bool {
  faces.size <= max_faces and faces.all(face => face.right() <= width and face.bottom() <= height)
}

// Order and repeats make no difference.
pub spec fn are_same_faces(one: [Rect], other: [Rect]) -> Bool {
  every face: Rect { one.has(face) == other.has(face) }
}

pub fn Picture.has_just(self, faces: [Rect]) -> Bool {
  claim result == are_same_faces(@faces, faces)

  faces.all(face => @faces.has(face)) and @faces.all(face => faces.has(face))
}
