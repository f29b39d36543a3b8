// A breed is saved and shown as it was typed. Breeds that differ only in capitals or spaces are one
// breed, so compare, sort and search them by this key.
//
// A respelled breed mustn't stop a decision, and two checks would notice one. The page compares
// what it shows now with what it showed before, and the server compares what the page sent with
// what's saved. So each puts the key in place of the breed first: the page in
// site/src/decisions.stet, and the server in `cards.check_unchanged` and `swaps.check_unchanged`.
// They can't share that code, since the page has its own copy of the server's types.
import text_search
import unicode

pub fn key(breed: Str) -> Text { unicode.fold_full(unicode.words(breed).join("")) }

pub fn are_same(first: Str, second: Str) -> Bool { key(first) == key(second) }

// Whether a search for that word finds the breed.
pub fn mentions(breed: Str, word: Str) -> Bool { text_search.contains(key(breed), key(word)) }

expect are_same("Red Angus", " redANGUS\u{a0}") and are_same("Hérens", "HÉRENS")
expect not are_same("Angus", "Red Angus") and not are_same("Hérens", "Herens")
