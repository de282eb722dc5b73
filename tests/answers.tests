// Pins the whole answer to some small searches, and the words of each failure.

import motif { Alphabet, Motif, Options, discover, protein }
import /support/reading { places }

fn summary(found: Motif) -> Text {
  "{found.consensus()} {found.score.to_fixed(4)} {found.verdict}"
}

fn in_each(first: Int, last: Int, place: Str) -> List<Text> {
  List.filled_by(last - first + 1, index => "{first + index}: {place}")
}

fn repeated(count: Size, text: Text) -> List<Text> { List.filled(count, text) }

fn by_letters(width: Int) -> Options { Options { width, motifs: 2, background: :letters } }

test "a word in very short DNA convinces only against single letters" {
  short: List<Text> = ["CACGTGA", "TCACGTG", "CACGTGC", "ACACGTG", "CACGTGT", "GCACGTG"]
  (options, expected) = each(
    (Options { width: 6 }, "CACGTG 31.4363 unconvincing"),
    (Options { width: 6, background: :letters }, "CACGTG 34.6389 convincing"),
  )

  found = discover(short, options)
  expect found.map(one => summary(one)) == [expected]
  expect places(found[0]) == List.filled_by(6, at => "{at}: {at % 2}..{at % 2 + 6} forward")
}

test "a word and its reverse complement are two motifs on one strand, and one on both" {
  sequences = repeated(4, "AGATAAGCGC") + repeated(3, "GCGCTTATCT")
  given = discover(sequences, by_letters(10))
  expect given.map(one => summary(one))
    == ["AGATAAGCGC 32.1106 convincing", "GCGCTTATCT 21.4000 convincing"]
  expect places(given[0]) == in_each(0, 3, "0..10 forward")
  expect places(given[1]) == in_each(4, 6, "0..10 forward")

  both = discover(sequences, Options { ..by_letters(10), strands: :both })
  expect both.map(one => summary(one)) == ["AGATAAGCGC 80.4483 convincing"]
  expect places(both[0]) == in_each(0, 3, "0..10 forward") + in_each(4, 6, "0..10 reverse")
}

test "words of ten letters are one motif if they differ in three, and two if in four" {
  close = discover(repeated(4, "AGATAAGCGC") + repeated(3, "AGATAAGTAT"), by_letters(10))
  expect close.map(one => summary(one)) == ["AGATAAGCGC 59.8621 convincing"]
  expect places(close[0]) == in_each(0, 6, "0..10 forward")

  apart = discover(repeated(4, "AGATAAGCGC") + repeated(3, "AGATAACTAT"), by_letters(10))
  expect apart.map(one => summary(one))
    == ["AGATAAGCGC 31.5452 convincing", "AGATAACTAT 19.5835 convincing"]
  expect places(apart[0]) == in_each(0, 3, "0..10 forward")
  expect places(apart[1]) == in_each(4, 6, "0..10 forward")
}

test "a sequence that's too short for a site still counts in the background" {
  (others, score) =
    each((List<Text>(), "13.3577"), (repeated(1, ""), "13.3577"), (repeated(1, "GGGGG"), "14.1322"))

  found = discover(repeated(3, "GATTAC") + others, Options { width: 6, background: :letters })
  expect found.size == 1 and found[0].consensus() == "GATTAC"
  expect found[0].score.to_fixed(4) == score and places(found[0]) == in_each(0, 2, "0..6 forward")
}

test "if each symbol is its own partner, the reverse strand is just read backwards" {
  alphabet = Alphabet("abcd", partners: "abcd")
  options = Options { width: 5, alphabet, background: :letters, strands: :both }
  found = discover(["aabcd", "dcbaa", "aabcd"], options)
  expect found.size == 1 and found[0].consensus() == "aabcd"
  expect found[0].score.to_fixed(4) == "8.1798"
  expect places(found[0]) == ["0: 0..5 forward", "1: 0..5 reverse", "2: 0..5 forward"]
}

test "a word in a few sequences comes before a run that they all have" {
  found = discover(repeated(4, "AAAAAANGATCGC") + repeated(8, "AAAAAA"), by_letters(6))
  expect found.map(one => summary(one))
    == ["GATCGC 27.7115 convincing", "AAAAAA 2.6779 unconvincing"]
  expect places(found[0]) == in_each(0, 3, "7..13 forward")
  expect places(found[1]) == in_each(0, 11, "0..6 forward") and found[1].p_value() == 1.0
}

fn search_failure(options: Options) -> Text? {
  _ = discover(["ACGT", "acg-t"], options) catch e { return "{e}" }
  none
}

fn partners_failure(partners: Str) -> Text? {
  _ = Alphabet("ABC", partners: partners) catch e { return "{e}" }
  none
}

expect search_failure(Options { width: 2 })
  == "sequences[1] has a letter that isn't in the alphabet, at index 3"

expect search_failure(Options { width: 2, alphabet: protein, strands: :both })
  == "both strands can only be searched in an alphabet that has partners"

expect partners_failure("BAD") == "the partner 'D' isn't one of the symbols"
expect partners_failure("BCA") == "'A' isn't the partner of its own partner"
