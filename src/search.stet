// Ranks nodes, channels and modem models by typed text, and finds the letters that matched.
import unicode
import extra/fuzzy
import ./spectrum { Khz, exact_mhz, mhz }

// Something to pick. A channel has a frequency, and can be found by that too.
pub data Choice { name: Text, khz: Khz? = none }

// A stretch of a name or a frequency, in which either every letter matched or none did.
pub data Piece { text: Text, is_match: Bool }

// `key` is the typed text, in the form that names are compared in. Each word is matched by itself,
// so that none can begin in a label and end in a frequency.
pub type Search { key: Text, words: List<fuzzy.Query> }

// The text is put in lower case, since a capital would make a query case-sensitive.
pub fn Search.new(typed: Str) -> Search {
  words = unicode.lower(unicode.trim(typed)).words().map(word => fuzzy.query(word))
  Search { key: unicode.name_key(typed), words }
}

// The space makes a match here score as a later word does, and not as the start of a name.
fn Choice.frequency(self) -> Text {
  if @khz is some(khz) { " {exact_mhz(khz)} MHz" } else { "" }
}

// Where a word matches best.
type Match { score: Int, is_in_name: Bool }

fn best_match(word: fuzzy.Query, name: Str, frequency: Str) -> Match? {
  in_frequency = word.score(frequency)
  if word.score(name) is some(score) and score >= (in_frequency else score) {
    Match { score, is_in_name: true }
  } else {
    Match { score: try in_frequency, is_in_name: false }
  }
}

// Returns the positions of the choices that match, with the best first. Ties go to the shorter
// text, and then to the earlier. With nothing typed, that's all of them, in order.
pub fn Search.rank(self, choices: [Choice]) -> List<Size> {
  var found = List<((Int, Int), Int, Int, Size)>()
  for at, choice in choices {
    frequency = choice.frequency()
    score = @score(choice.name, frequency) else continue
    size = if @words.is_empty() { 0 } else { choice.name.size + frequency.size }
    found.push((@tier(choice), -score, size, at))
  }

  found.sorted().map(ranked => ranked.3)
}

// Returns none unless every word matches.
fn Search.score(self, name: Str, frequency: Str) -> Int? {
  var total = 0
  for word in @words { total += (try best_match(word, name, frequency)).score }
  total
}

// Enter takes the first choice, so one that was typed in full has to come before any that only
// begins the same way, and so does a name whose first words were. Their fuzzy scores can be equal.
fn Search.tier(self, choice: Choice) -> (Int, Int) {
  name = unicode.name_key(choice.name)
  if name == @key { return (0, 0) }

  by_start = if name.strip_prefix(@key) is some(rest) and rest.starts_with(" ") { 0 } else { 1 }
  khz = choice.khz else return (3, by_start)
  (if is_in_mhz(@key, khz) { 1 } else if @key == "{khz}" { 2 } else { 3 }, by_start)
}

// True if `typed` is this frequency in megahertz, with or without its unit and the zeros at its
// end.
fn is_in_mhz(typed: Str, khz: Khz) -> Bool {
  number = typed.trim_suffix("mhz").trim_end()
  number.starts_with(mhz(khz)) and exact_mhz(khz).starts_with(number)
}

// Returns the choice's name and its frequency, each cut into pieces where the matches begin and
// end.
pub fn Search.highlight(self, choice: Choice) -> (List<Piece>, List<Piece>) {
  frequency = choice.frequency()
  shown = frequency.trim_start()
  var in_name = List<Size>(), in_frequency = List<Size>()
  for word in @words {
    if best_match(word, choice.name, frequency)?.is_in_name == true {
      in_name.extend(word.match_offsets(choice.name))
    } else {
      in_frequency.extend(word.match_offsets(shown))
    }
  }

  (pieces(choice.name, in_name), pieces(shown, in_frequency))
}

fn pieces(part: Str, offsets: [Size]) -> List<Piece> {
  var found = List<Piece>(), at = 0
  for letter in unicode.graphemes(part) {
    is_match = offsets.any(offset => at <= offset < at + letter.size)
    if edit found.last() is some(last) and last.is_match == is_match {
      last.text.add(letter)
    } else {
      found.push(Piece { text: letter, is_match })
    }

    at += letter.size
  }

  found
}
