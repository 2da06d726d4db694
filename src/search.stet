// Ranks nodes, channels and modem models by typed text, and finds the letters that matched.
import unicode
import extra/fuzzy
import ./spectrum { Khz, exact_mhz, mhz }

// Something to pick. A channel has a frequency, and can be found by that too.
pub data Choice { name: Text, khz: Khz? = none }

// A stretch of a name or a frequency, in which either every letter matched or none did.
pub data Piece { text: Text, is_match: Bool }

// `key` is the typed text, in the form that names are compared in.
pub type Search { key: Text, query: fuzzy.Query }

// The text is put in lower case, since a capital would make the query case-sensitive.
pub fn Search.new(typed: Str) -> Search {
  Search { key: unicode.name_key(typed), query: fuzzy.query(unicode.lower(unicode.trim(typed))) }
}

fn Choice.searched_text(self) -> Text {
  if @khz is some(khz) { "{@name} {exact_mhz(khz)} MHz" } else { @name }
}

// Returns the positions of the choices that match, with the best first. With nothing typed, that's
// all of them, in order.
pub fn Search.rank(self, choices: [Choice]) -> List<Size> {
  texts = choices.map(choice => choice.searched_text())
  @query.best_match_indexes(texts, texts.size).sorted_by(at => @tier(choices[at]))
}

// Enter takes the first choice, so one that was typed in full has to come before any that only
// begins the same way. Their fuzzy scores can be equal.
fn Search.tier(self, choice: Choice) -> Int {
  if unicode.name_key(choice.name) == @key { return 0 }

  khz = choice.khz else return 3
  if is_in_mhz(@key, khz) { 1 } else if @key == "{khz}" { 2 } else { 3 }
}

// True if `typed` is this frequency in megahertz, with or without its unit and the zeros at its
// end.
fn is_in_mhz(typed: Str, khz: Khz) -> Bool {
  number = typed.trim_suffix("mhz").trim_end()
  number.starts_with(mhz(khz)) and exact_mhz(khz).starts_with(number)
}

// Returns the choice's name and its frequency, each cut into pieces where the matches begin and
// end.
pub fn Search.highlight(self, choice: Choice) -> (List<Piece>, List<Piece>) {
  text = choice.searched_text()
  offsets = @query.match_offsets(text)
  frequency_start = min(choice.name.size + 1, text.size)
  (pieces(choice.name, 0, offsets), pieces(text[frequency_start..], frequency_start, offsets))
}

// `part` begins `start` bytes into the text that the offsets refer to.
fn pieces(part: Str, start: Size, offsets: [Size]) -> List<Piece> {
  var found = List<Piece>(), at = start
  for letter in unicode.graphemes(part) {
    is_match = offsets.any(offset => at <= offset < at + letter.size)
    if edit found.last() is some(last) and last.is_match == is_match {
      last.text.add(letter)
    } else {
      found.push(Piece { text: letter, is_match })
    }

    at += letter.size
  }

  found
}
