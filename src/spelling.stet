// Unicode has several ways to spell some words. A Mac's file names have Hangul as separate letters,
// for example, and a keyboard types it as whole syllables.
import unicode

// The two are canonically equivalent.
pub spec fn are_equivalent(one: Str, other: Str) -> Bool {
  unicode.nfc_spec(one) == unicode.nfc_spec(other)
}

// Words have the same key exactly when they're equivalent.
pub fn key(word: Str) -> Text { unicode.nfc(word) }

// A spelling means the name that's spelled exactly so, or else the only equivalent one. If there's
// neither, it's left as it is, and so isn't among the names.
pub spec fn meaning(spelling: Text, names: [Text]) -> Text {
  if names.has(spelling) { return spelling }
  if names.filter(name => are_equivalent(name, spelling)) is [only] { only } else { spelling }
}

// Looks up names by any spelling. One command can have hundreds, so each key is worked out once.
pub type Directory { by_key: Map<Text, List<Text>>, pub readonly names: ProofOnly<List<Text>> }
  claim every wanted: Text { (@by_key.get(wanted) else []) == having_key(@names, wanted) }

spec fn having_key(names: [Text], wanted: Str) -> [Text] {
  names.filter(name => unicode.nfc_spec(name) == wanted)
}

pub fn Directory.new(names: [Text]) -> Directory {
  claim result.names == names

  var by_key = Map<Text, List<Text>>()
  for at, name in names {
    invariant every wanted: Text {
      (by_key.get(wanted) else []) == having_key(names[..at], wanted)
    }

    by_key.get_or_insert(key(name), []).push(name)
  }

  Directory { by_key, names: proof_only(names) }
}

pub fn Directory.name_for(self, spelling: Text) -> Text {
  claim result == meaning(spelling, @names)

  if @by_key.get(key(spelling)) is some([only]) { only } else { spelling }
}

pub fn Directory.has_equivalent(self, spelling: Text) -> Bool {
  claim result == any name in @names { are_equivalent(name, spelling) }

  @by_key.get(key(spelling)) is some([_, ..])
}
