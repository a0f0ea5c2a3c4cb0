// Unicode has several ways to spell some words. A Mac's file names have Hangul as separate letters,
// for example, and a keyboard types it as whole syllables.
import unicode

// The two are canonically equivalent.
pub spec fn are_equivalent(one: Str, other: Str) -> Bool {
  unicode.nfc_spec(one) == unicode.nfc_spec(other)
}
