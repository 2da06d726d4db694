// Ranks nodes, channels and modem models by typed text, and finds the letters that matched.
import unicode
import extra/fuzzy
import ./spectrum { Khz, exact_mhz, mhz }

// Something to pick. A channel has a frequency, and can be found by that too.
pub data Choice { name: Text, khz: Khz? = none }

// A stretch of a name or a frequency, in which either every letter matched or none did.
pub data Piece { text: Text, is_match: Bool }

// `key` is the typed text, in the form that names are compared in. Each word is matched by itself,
// so that none can begin in a label and end in a frequency.
pub type Search { key: Text, words: List<fuzzy.Query> }

// The text is put in lower case, since a capital would make a query case-sensitive.
pub fn Search.new(typed: Str) -> Search {
  words = unicode.lower(unicode.trim(typed)).words().map(word => fuzzy.query(word))
  Search { key: unicode.name_key(typed), words }
}

// The space makes a match here score as a later word does, and not as the start of a name.
fn Choice.frequency(self) -> Text {
  if @khz is some(khz) { " {exact_mhz(khz)} MHz" } else { "" }
}

// Where a word matches best.
type Match { score: Int, is_in_name: Bool }

fn best_match(word: fuzzy.Query, name: Str, frequency: Str) -> Match? {
  in_frequency = word.score(frequency)
  if word.score(name) is some(score) and score >= (in_frequency else score) {
    Match { score, is_in_name: true }
  } else {
    Match { score: try in_frequency, is_in_name: false }
  }
}

// Which part of a choice was typed in full. Enter takes the first choice, so these have to come
// before any that only begins the same way, though their fuzzy scores can be equal.
table Tier            | order: Int {
  whole_name          | 1
  mhz_and_first_words | 2
  mhz                 | 3
  khz_and_first_words | 4
  khz                 | 5
  first_words         | 6
  no_part             | 7
}

// Choices are sorted by each of these in turn, with the lowest first.
type Rank {
  tier_order: Int,
  negated_score: Int,  // so that the closer match comes first
  text_size: Int,
  position: Size,  // among the choices
}

Rank is Ordered

// Returns the positions of the choices that match, with the best first. With nothing typed, that's
// all of them, in order.
pub fn Search.rank(self, choices: [Choice]) -> List<Size> {
  var found = List<Rank>()
  for position, choice in choices {
    frequency = choice.frequency()
    score = @score(choice.name, frequency) else continue
    found.push(Rank {
      tier_order: @tier(choice).order,
      negated_score: -score,
      text_size: if @words.is_empty() { 0 } else { choice.name.size + frequency.size },
      position,
    })
  }

  found.sorted().map(rank => rank.position)
}

// Returns none unless every word matches.
fn Search.score(self, name: Str, frequency: Str) -> Int? {
  var total = 0
  for word in @words { total += (try best_match(word, name, frequency)).score }
  total
}

fn Search.tier(self, choice: Choice) -> Tier {
  name = unicode.name_key(choice.name)
  if name == @key { return :whole_name }

  is_first_words = name.strip_prefix(@key) is some(rest) and rest.starts_with(" ")
  if choice.khz is some(khz) {
    if is_in_mhz(@key, khz) {
      return if is_first_words { :mhz_and_first_words } else { :mhz }
    }

    if @key == "{khz}" {
      return if is_first_words { :khz_and_first_words } else { :khz }
    }
  }

  if is_first_words { :first_words } else { :no_part }
}

// True if `typed` is this frequency in megahertz, with or without its unit and the zeros at its
// end.
fn is_in_mhz(typed: Str, khz: Khz) -> Bool {
  number = typed.trim_suffix("mhz").trim_end()
  number.starts_with(mhz(khz)) and exact_mhz(khz).starts_with(number)
}

// Returns the choice's name and its frequency, each cut into pieces where the matches begin and
// end.
pub fn Search.highlight(self, choice: Choice) -> (List<Piece>, List<Piece>) {
  frequency = choice.frequency()
  shown = frequency.trim_start()
  var in_name = List<Size>(), in_frequency = List<Size>()
  for word in @words {
    if best_match(word, choice.name, frequency)?.is_in_name == true {
      in_name.extend(word.match_offsets(choice.name))
    } else {
      in_frequency.extend(word.match_offsets(shown))
    }
  }

  (pieces(choice.name, in_name), pieces(shown, in_frequency))
}

fn pieces(part: Str, offsets: [Size]) -> List<Piece> {
  var found = List<Piece>(), at = 0
  for letter in unicode.graphemes(part) {
    is_match = offsets.any(offset => at <= offset < at + letter.size)
    if edit found.last() is some(last) and last.is_match == is_match {
      last.text.add(letter)
    } else {
      found.push(Piece { text: letter, is_match })
    }

    at += letter.size
  }

  found
}
