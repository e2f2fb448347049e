// Lets the book's search find a seal however its number is typed.
//
// The table does the searching. It keeps a row if each word that was typed is somewhere in the
// row's text, in either case, and it can't be told to ignore hyphens. So it would miss "48-106" in
// a row that has seal 48106. To get around that, each row has a field that's searched but never
// shown, and a word that's part of one of the row's seals is copied there just as it was typed.
import fields
import format { Flat }
import ./ledger { Row }
import ./seals

pub data SearchableRow { row: Flat<Row>, matched_words: Text }
pub SearchableRow is fields.Fields

// The table has to be told to search this field of SearchableRow.
pub const hidden_field = "matched_words"

// Returns those of a search's words that the table could miss in a seal, such as any with a hyphen.
// A search for hyphens alone isn't one for a seal.
pub fn words_it_would_miss(words: [Text]) -> List<Text> {
  if words.all(word => seals.as_kept(word).is_empty()) { return [] }
  words.filter(word => seals.as_kept(word) != word.upper_ascii())
}

pub fn rows_for(missed_words: [Text], rows: [Row]) -> List<SearchableRow> {
  rows.map(row => {
    matched_words = missed_words.filter(word => is_in_a_seal(word, row)).join(" ")
    SearchableRow { row: Flat(row), matched_words }
  })
}

fn is_in_a_seal(word: Str, row: Row) -> Bool {
  part = seals.as_kept(word)
  row.seal_found.contains(part) or row.seal_left.contains(part)
}
