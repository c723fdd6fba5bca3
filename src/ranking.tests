import ./catalog { Mark, parse }

const district = "BM 1;BM 2;BM 2A;BM 12;BM 12B;BM 12A;BM 112A;TBM 12A;BM 14;Benchmark 7;Church Street Bolt 3;Mill Bridge"

fn offered(marks: Str, name: Str) -> List<Text> {
  catalog = parse("mark,height\n{marks.replace(";", ",\n")},")
  closest(catalog, name).map(index => catalog.marks[index].name)
}

test "a name that's spelled out or punctuated finds its mark" {
  expect offered(district, each("Benchmark 12 A", "B.M. 12A", "BM-12a", "12A"))[0] == "BM 12A"
}

test "a shortened name finds its mark" {
  expect offered(district, each("Ch St 3", "church"))[0] == "Church Street Bolt 3"
  expect offered(district, "BM 7")[0] == "Benchmark 7"
}

test "a name with a slip finds its mark" {
  expect offered(district, each("Mill Brigde", "Nill Bridge", "Mil Brydge"))[0] == "Mill Bridge"
  expect offered(district, each("BN 12A", "BM l2A", "BM 21A")).first_items(2).has("BM 12A")
}

test "a letter that looks like a digit is read as one" {
  expect offered(district, each("BM l2A", "BM I2A"))[0] == "BM 12A"
  expect offered("BM 1;BM 10", "BM 1O")[0] == "BM 10"
}

test "a number that's written without its leading zeros finds its mark" {
  expect offered("BM 0012;BM 1200;BM 1201;BM 1202;BM 1203;BM 1204", "BM 12")[0] == "BM 0012"
}

type MarkNumber = Int where 0 <= it <= 120
type Width = Int where 1 <= it <= 4

table Prefix  | written: Str {
  plain       | "BM "
  dotted      | "B.M."
  hyphenated  | "bm-"
  spelled_out | "Benchmark "
  left_out    | ""
}

test "a mark comes before those with other numbers, however either name is written" (
  number: MarkNumber,
  listed: (Prefix, Width),
  typed: (Prefix, Width),
) {
  // The catalog also has each number that's one digit longer, and each that's near.
  var numbers = Set.of([Int(number)])
  for digit in 0..=9 {
    numbers.extend([number * 10 + digit, number * 100 + digit, number + digit, digit])
    numbers.add("{digit}{number}".to_int() else never)
  }

  marks = numbers.keys().sorted().map(other => "{listed.0.written}{other.zero_pad(listed.1)}")
  expect offered(marks.join(";"), "{typed.0.written}{number.zero_pad(typed.1)}")[0]
    == "{listed.0.written}{number.zero_pad(listed.1)}"
}

const punctuation: [Str] = [".", "-", "/", "_", "#", "'", ":", "+", "(", ")", "–", "’", "·"]

// Each pair picks a place in a name, and the punctuation that goes there.
type Strokes = List<(u8, u8)>

fn punctuated(name: Str, strokes: [(u8, u8)]) -> Text {
  var pieces = name.char_list().map(letter => "{letter}")
  for (place, kind) in strokes {
    pieces.insert(Int(place) % (pieces.size + 1), punctuation[Int(kind) % punctuation.size])
  }

  pieces.join("")
}

fn catalog_of(names: [Text]) -> Catalog {
  Catalog.new(names.map(name => Mark { name, height: none }))
}

// There are no zeros, since punctuation can make one a leading zero. The next test has those.
const mixed_marks = "TP 1;TP 2;TP 3;TP 4;TP 5;Benchmark 1;Benchmark 2;Benchmark 12;BM 12A;BM 12B;CP 12;Church Street 3;Mill Bridge"

test "the same marks are offered, wherever either name is punctuated" (
  in_marks: [Strokes; 13],
  in_name: Strokes,
) {
  name = each("BM 12", "Benchmark 12 A", "Ch St 3", "Mil Brigde", "TP l", "TP", "zzz")
  plain = mixed_marks.split(';').map(mark => "{mark}")
  marks = List.filled_by(plain.size, at => punctuated(plain[at], in_marks[at]))
  expect closest(catalog_of(marks), punctuated(name, in_name)).sorted()
    == closest(catalog_of(plain), name).sorted()
}

test "a mark comes first among other kinds, however its name and its numbers are punctuated" {
  others = "TP 1;TP 2;TP 3;TP 4;TP 5;Benchmark 1;Benchmark 2;BM 3;BM 4"
  (listed, typed) = each(("Benchmark", "B.M."), ("B/M-", "Benchmark"), ("Bench-mark #", "BM"))
  (number, written) =
    each(("007", "7."), ("102", "1-02"), ("1 02", "1.02"), ("1.02", "1-2"), ("1 2", "1/02"))
  expect offered("{others};{listed} {number}", "{typed} {written}")[0] == "{listed} {number}"
  expect offered("{others};{listed} {written}", "{typed} {number}")[0] == "{listed} {written}"
}

test "marks that fold the same come first, and then all that differ only in punctuation" {
  expect offered("BM 012;BM 12;B.M. 12;bm-12;BM - 12", "BM-12")
    == ["bm-12", "BM - 12", "BM 12", "B.M. 12", "BM 012"]
  expect offered("A 1B;A-1;A.1;A/1;A_1;A#1;A:1;a1", "A 1")
    == ["a1", "A-1", "A.1", "A/1", "A_1", "A#1", "A:1"]
}

test "of marks that are otherwise as close, the one that's punctuated like the name comes first" {
  expect offered("P 112;P 11.2;P 1.12", "Peg 1.12")[0] == "P 1.12"
  expect offered("P A';P A", "Peg A")[0] == "P A"
  expect offered("P A;P A'", "Peg A'")[0] == "P A'"
}

test "a name that's only punctuation isn't taken for a short form of every other" {
  expect offered("+;Gate", "Gaet") == ["Gate", "+"]
  expect offered("Gate;-;+", "+")[0] == "+"
}

test "five marks are offered, or all that there are" {
  expect offered(district, each("BM", "zzz", "")).size == 5
  expect offered("A;B", "zzz") == ["A", "B"]
  expect closest(parse("mark,height"), "A").is_empty()
}

test "every mark that folds the same is offered" {
  expect offered("abcd;abc;Abc;aBc;abC;a bc;ab c", "ABC")
    == ["abc", "Abc", "aBc", "abC", "a bc", "ab c"]
}

test "only a number's leading zeros are dropped" {
  expect unpadded("bm0012a007/100.0-00é") == "bm12a7/100.0-0é"
}

test "a mark with the same leading zeros comes before one without them" {
  expect offered("BM 7;BM 007", "bm007") == ["BM 007", "BM 7"]
}

test "slips are counted" {
  for (written, mark, slips) in [
    ("", "ab", 2),
    ("ab", "", 2),
    ("ab", "ba", 1),
    ("kitten", "sitting", 3),
    ("abcd", "badc", 2),
  ] {
    expect slips_between(written.char_list(), mark.char_list()) == slips
  }
}

test "a search for any mark's own name puts it first" (name: Text) {
  catalog = Catalog.new([Mark { name: "{name}x", height: none }, Mark { name, height: none }])
  expect closest(catalog, name) == [1, 0]
}
