// Ranks the catalog's marks by how likely a hand-written name is to mean each. It only proposes:
// nothing here attaches a name.
import unicode
import extra/fuzzy
import ./catalog { Catalog, fold }

const shortlist_size = 5

// How a mark's folded name relates to the one that was written, with the likeliest first. After the
// first two, punctuation is ignored.
type Likeness =
  | same
  | repunctuated  // They differ only in punctuation.
  | look_alike    // They differ only as l and 1, or O and 0, do, or in leading zeros.
  | abbreviated   // One has the other's letters in order, and they have the same digits.
  | one_slip      // A character is wrong, missing or extra, or two are swapped.
  | partial       // One has the other's letters in order.
  | distant

data Candidate { index: Size, likeness: Likeness, score: Int, slips: Int, has_other_digits: Bool }

// A folded name. `plain` has no punctuation, and `short` has no leading zeros either.
data Name { key: Str, plain: Text, short: Text }

// Reads 1-02 as the number 102.
fn Name.joined(key: Str) -> Name {
  plain = unpunctuated(key)
  Name { key, short: unpadded(plain), plain }
}

// Reads 1-02 as the numbers 1 and 2.
fn Name.parted(key: Str) -> Name {
  Name { key, plain: unpunctuated(key), short: unpunctuated(unpadded(key)) }
}

// Returns the positions of the closest marks, best first. Every mark with the same folded name,
// punctuation aside, is among them, however many there are, so that searching for a mark's name
// always finds it.
pub fn closest(catalog: Catalog, name: Str) -> List<Size> {
  claim every index in result { index < catalog.marks.size }

  key = fold(name)
  (joined, parted) = (Name.joined(key), Name.parted(key))
  (joined_query, parted_query) = (fuzzy.query(joined.short), fuzzy.query(parted.short))
  parted_digits = digits(parted.short)
  var candidates = List.filled_by(catalog.keys.size, index => {
    // Punctuation parts a number only where that gives the two names the same digits.
    mark_key = catalog.keys[index]
    if digits(unpadded(mark_key)) == parted_digits {
      compare(parted, parted_query, index, Name.parted(mark_key))
    } else {
      compare(joined, joined_query, index, Name.joined(mark_key))
    }
  })

  candidates.sort_by(one => one.distance())
  count = max(shortlist_size, candidates.count(one => one.likeness is :same | :repunctuated))

  // Punctuation breaks ties only once the marks are picked, so that it can't hide one.
  written = unpadded(key).char_list()
  candidates.first_items(count)
    .sorted_by(
      one => (one.distance(), slips_between(written, unpadded(catalog.keys[one.index]).char_list()))
    )
    .map(one => one.index)
}

fn Candidate.distance(self) -> (Int, Int, Int, Bool) {
  (Int(@likeness), -@score, @slips, @has_other_digits)
}

fn compare(written: Name, query: fuzzy.Query, index: Size, mark: Name) -> Candidate {
  claim result.index == index

  // Crews both shorten names and spell them out, so either name may be the one inside the other.
  score = query.score(mark.short) else fuzzy.query(mark.short).score(written.short)
  slips = slips_between(written.short.char_list(), mark.short.char_list())
  has_other_digits = digits(written.short) != digits(mark.short)
  likeness: Likeness = if written.key == mark.key {
    :same
  } else if written.plain == mark.plain {
    :repunctuated
  } else if written.short == mark.short or shapes(written.plain) == shapes(mark.plain) {
    :look_alike
  } else if score is not none and not has_other_digits {
    :abbreviated
  } else if slips == 1 {
    :one_slip
  } else if score is not none {
    :partial
  } else {
    :distant
  }

  // A slip that leaves the letters in order is no likelier than one that doesn't.
  Candidate {
    index,
    likeness,
    score: if likeness == :one_slip { 0 } else { score else 0 },
    slips,
    has_other_digits,
  }
}

// A name that's all punctuation keeps it, since an empty one would be inside every other.
fn unpunctuated(key: Str) -> Text {
  var kept = ""
  for letter in key.chars {
    if not unicode.is_punctuation_or_symbol(letter) { kept.push_char(letter) }
  }

  if kept.is_empty() { key } else { kept }
}

// Drops each number's leading zeros, which a catalog often has and a crew often leaves out.
fn unpadded(key: Str) -> Text {
  var kept = "", is_leading_zero = false, is_in_number = false
  for letter in key.chars {
    if is_leading_zero and letter.is_digit() { _ = kept.pop() }
    is_leading_zero = letter == '0' and (is_leading_zero or not is_in_number)
    is_in_number = letter.is_digit()
    kept.push_char(letter)
  }

  kept
}

fn shapes(key: Str) -> List<u8> {
  key.bytes.map(byte => match byte {
    'i' | 'l' => '1'
    'o' => '0'
    else => byte
  })
}

fn digits(key: Str) -> List<u8> { key.bytes.filter(byte => byte.is_digit()) }

// The edit distance, in which swapping two neighbours counts as one edit.
fn slips_between(written: [Char], mark: [Char]) -> Int {
  var row = List.filled_by(mark.size + 1, at => Int(at))
  var above = copy row, two_above = copy row
  for i, letter in written {
    swap(edit two_above, edit above)
    swap(edit above, edit row)
    row[0] = i + 1
    for j, other in mark {
      var best =
        min(above[j] + (if letter == other { 0 } else { 1 }), min(above[j + 1], row[j]) + 1)
      if i > 0 and j > 0 and letter == mark[j - 1] and written[i - 1] == other {
        best = min(best, two_above[j - 1] + 1)
      }

      row[j + 1] = best
    }
  }

  row[mark.size]
}
