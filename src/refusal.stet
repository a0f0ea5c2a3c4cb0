// Why a request was refused. The client gets "ERR", the case's name and its explanation.
pub table Refusal | explanation: Str {
  unknown         | "there's no such command"
  token           | "begin with HELLO and a valid token"
  later           | "there have been too many wrong tokens, so try again later"
  syntax          | "an argument is missing, extra or malformed"
  faces           | "there are too many faces, or one reaches outside the picture"
  exists          | "a picture already has that name"
  full            | "the table has no room for another picture"
  missing         | "there's no such picture"
  chosen          | "the picture is among the chosen"
  unchosen        | "the picture hasn't been chosen"
  itself          | "a picture or an outfit can't be named twice, nor a picture moved beside itself or its own design"
  outfit          | "no chosen picture has that outfit"
  template        | "no template has that name and that many frames"
  vetoed          | "a partner has vetoed the picture"
  unfit           | "a picture's frame would cut a face or put one in the fold"
  undesigned      | "the picture is in no design"
  judged          | "a partner has favored or vetoed the picture"
  partners        | "only a partner can do that"
  pages           | "the limit has to be an even number from 2 to 200"
  spread          | "there's no such spread"
  stale           | "the spread has changed since that version"
  blank           | "the spread is blank"
  unapproved      | "you haven't approved that spread"
  locked          | "both partners approved a spread that this would change, so one has to withdraw first"
  unsaved         | "the server could not save the edit, so nothing changed"
  unsure          | "the edit may or may not have been saved"
}
