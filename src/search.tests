import ./plant { Name }

fn channel(name: Str, khz: Khz) -> Choice { Choice { name, khz } }

fn ranked(typed: Str, choices: [Choice]) -> List<Text> {
  Search(typed).rank(choices).map(at => choices[at].name)
}

// Puts brackets around the letters that matched.
fn marked(typed: Str, choice: Choice) -> Text {
  (name, frequency) = Search(typed).highlight(choice)
  "{bracketed(name)}|{bracketed(frequency)}"
}

fn bracketed(found: [Piece]) -> Text {
  found.map(piece => if piece.is_match { "[{piece.text}]" } else { piece.text }).join("")
}

test "a channel is found by part of its label or its frequency, in any case" {
  choices = [channel("DS1", 555_000), channel("DS2", 561_250), channel("Ofdm-A", 834_000)]
  expect ranked("", choices) == ["DS1", "DS2", "Ofdm-A"]
  expect ranked(each("ofa", "OFD", "834"), choices) == ["Ofdm-A"]
  expect ranked(each("561.25", "561250", "ds 561", "561 MHz"), choices) == ["DS2"]
  expect ranked("x", choices).is_empty()
}

test "a word isn't ranked or marked by letters from both the label and the frequency" {
  expect ranked("ds6", [channel("DS06", 585_000), channel("DS16", 645_000)]) == ["DS06", "DS16"]
  expect marked("ds6", channel("DS16", 645_000)) == "[DS]1[6]|645.000 MHz"
}

test "letters that are together rank above letters that are apart" {
  expect ranked("603", [channel("DS60", 600_300), channel("DS88", 603_500)]) == ["DS88", "DS60"]
}

test "a whole label or frequency comes first, even where a shorter text scores as well" {
  expect ranked("ds1", [channel("DS10", 99_000), channel("DS1", 1_002_000)]) == ["DS1", "DS10"]
  expect ranked("57", [channel("A", 573_000), channel("Lowest", 57_000)]) == ["Lowest", "A"]
}

test "a frequency comes first when it's typed with its unit, or in kilohertz" {
  choices = [channel("DS1", 570_000), channel("Pilot", 57_000)]
  expect ranked(each("57 MHz", "57000"), choices) == ["Pilot", "DS1"]
}

test "every channel of a full lineup comes first for its own label and frequency" {
  lineup = List.filled_by(158, n => channel("DS{n + 1}", 57_000 + 6_000 * n))
  for choice in lineup {
    expect ranked(choice.name, lineup)[0] == choice.name
    expect ranked(mhz(choice.khz else panic("it's a channel")), lineup)[0] == choice.name
  }
}

type Carrier = Int where 1_000 <= it <= 2_000_000

// The rivals have the same digits, or more of them, and shorter labels.
test "a frequency comes first however it's written out" (khz: Carrier, is_whole: Bool) {
  wanted = if is_whole { khz - khz % 1000 } else { khz }
  rivals = [wanted * 10, wanted * 1000, wanted + 1, wanted + 1_000_000]
  choices = rivals.map(rival => channel("R", rival)) + [channel("Wanted channel", wanted)]

  var number = exact_mhz(wanted)
  loop {
    for unit in ["", " MHz", "mhz"] { expect ranked(number + unit, choices)[0] == "Wanted channel" }
    if not number.contains(".") or number.pop() is not some('0' | '.') { break }
  }

  // Bare digits are megahertz if a channel has that many, as one of these rivals does.
  choices_below = choices.filter(choice => choice.khz != wanted * 1000)
  expect ranked("{wanted}", choices_below)[0] == "Wanted channel"
}

fn has_in_order(text: Str, word: Str) -> Bool {
  var found = 0
  for letter in text.lower_ascii().bytes {
    if word.get(found) == letter { found += 1 }
  }

  found == word.size
}

type Number = Int where 0 <= it <= 199
type Words = List<List<u8>> where 1 <= it.size <= 3

// Each word has some of the first channel's letters, from its label, its frequency or both.
test "a channel is offered just if each word is within its label or within its frequency" (
  first: (Number, Carrier),
  others: List<(Number, Carrier)>,
  places: Words,
) {
  choices = ([first] + others).map(((number, khz)) => channel("DS{number}", khz))
  letters = "ds{first.0}{exact_mhz(first.1)}mhz".char_list()
  words = places.map(picks => {
    Set.of(picks.first_items(4).map(pick => pick % letters.size))
      .keys()
      .sorted()
      .map(at => "{letters[at]}")
      .join("")
  })

  offered = Search(words.join(" ")).rank(choices)
  for at, choice in choices {
    frequency = "{exact_mhz(choice.khz else panic("it's a channel"))} MHz"
    expect offered.has(at)
      == words.all(word => has_in_order(choice.name, word) or has_in_order(frequency, word))
  }

  // A word's marks are all in one of the two.
  (in_name, in_frequency) = Search(words[0]).highlight(choices[0])
  marks = [in_name, in_frequency].map(
    found => found.filter(piece => piece.is_match).sum(piece => piece.text.size)
  )
  if offered.has(0) { expect marks.sorted() == [0, words[0].size] }
}

type ShortName = Name where it.size <= 100

test "a name comes first however the plant file spaces it or writes its accents" (name: ShortName) {
  typed = unicode.trim(name)
  listed = each(Text(name), " {name}  ", unicode.nfd(name))
  expect ranked(typed, [Choice { name: "{typed}2" }, Choice { name: listed }]).first() == listed
}

// The rivals are shorter and earlier, so they'd win any tie.
test "whole names come first, and then those that begin with the typed text and a space" (
  start: ShortName,
  rest: ShortName,
) {
  typed = unicode.trim(start)
  (whole, begun) =
    (Text(typed), "{each(Text(typed), typed.upper_ascii(), unicode.nfd(typed))} {rest}...")
  names = ["{typed}0", "{typed}-x", "{typed}/{typed}", begun, whole]
  khz = each(none, some(555_555))
  expect ranked(
    each(Text(typed), "{typed.lower_ascii()} "),
    names.map(name => Choice { name, khz }),
  ).first_items(2) == [whole, begun]
}

test "a whole frequency comes before a label that begins with it" {
  choices = [channel("6030", 99_000), channel("603 spare", 99_000), channel("DS09", 603_000)]
  expect ranked("603", choices) == ["DS09", "603 spare", "6030"]

  // Two labels can share that frequency.
  twins = [channel("6030", 603_000), channel("603 spare", 603_000)]
  expect ranked("603", twins) == ["603 spare", "6030"]
}

test "every tier comes before the next, though the plant lists them the other way around" {
  best_first = [
    channel("603", 99_000),
    channel("603 in MHz", 603_000),
    channel("M", 603_000),
    channel("603 in kHz", 603),
    channel("K", 603),
    channel("603 spare", 99_000),
    channel("6030", 99_000),
  ]
  expect ranked("603", best_first.reversed()) == best_first.map(choice => choice.name)
}

test "the typed letters are marked in the name and in the frequency" {
  expect marked("ds 61", channel("DS2", 561_000)) == "[DS]2|5[61].000 MHz"
  expect marked("", channel("DS2", 561_000)) == "DS2|561.000 MHz"
  expect marked("cafr", Choice { name: "Café Row" }) == "[Caf]é [R]ow|"
  expect marked("cafe", Choice { name: "Cafe\u{301} Row" }) == "[Cafe\u{301}] Row|"
}

test "highlighting keeps every letter of a name" (typed: Text, choice: Choice) {
  expect Search(typed).highlight(choice).0.map(piece => piece.text).join("") == choice.name
}
