// Ranks the catalog's marks by how likely a hand-written name is to mean each. It only proposes:
// nothing here attaches a name.
import extra/fuzzy
import ./catalog { Catalog }

const shortlist_size = 5

// How a mark's folded name relates to the one that was written, with the likeliest first.
type Likeness =
  | same
  | look_alike   // They differ only as l and 1, or O and 0, do, or in leading zeros.
  | abbreviated  // One has the other's letters in order, and they have the same digits.
  | one_slip     // A character is wrong, missing or extra, or two are swapped.
  | partial      // One has the other's letters in order.
  | distant

data Candidate { index: Size, likeness: Likeness, score: Int, slips: Int, has_other_digits: Bool }

// Returns the positions of the closest marks, best first. Every mark with the same folded name is
// among them, however many there are, so that searching for a mark's name always finds it.
pub fn closest(known: Catalog, name: Str) -> List<Size> {
  claim every index in result { index < known.marks.size }

  key = catalog.fold(name)
  query = fuzzy.query(unpadded(key))
  var candidates =
    List.filled_by(known.keys.size, index => { compare(key, query, index, known.keys[index]) })

  candidates.sort_by(one => (Int(one.likeness), -one.score, one.slips, one.has_other_digits))
  count = max(shortlist_size, candidates.count(one => one.likeness == :same))
  candidates.first_items(count).map(one => one.index)
}

fn compare(key: Str, query: fuzzy.Query, index: Size, mark_key: Str) -> Candidate {
  claim result.index == index

  written = unpadded(key)
  mark = unpadded(mark_key)

  // Crews both shorten names and spell them out, so either name may be the one inside the other.
  score = query.score(mark) else fuzzy.query(mark).score(written)
  slips = slips_between(written.char_list(), mark.char_list())
  has_other_digits = digits(written) != digits(mark)
  likeness: Likeness = if key == mark_key {
    :same
  } else if written == mark or shapes(key) == shapes(mark_key) {
    :look_alike
  } else if score is not none and not has_other_digits {
    :abbreviated
  } else if slips == 1 {
    :one_slip
  } else if score is not none {
    :partial
  } else {
    :distant
  }

  // A slip that leaves the letters in order is no likelier than one that doesn't.
  Candidate {
    index,
    likeness,
    score: if likeness == :one_slip { 0 } else { score else 0 },
    slips,
    has_other_digits,
  }
}

// Drops each number's leading zeros, which a catalog often has and a crew often leaves out.
fn unpadded(key: Str) -> Text {
  var kept = "", is_leading_zero = false, is_in_number = false
  for letter in key.chars {
    if is_leading_zero and letter.is_digit() { _ = kept.pop() }
    is_leading_zero = letter == '0' and (is_leading_zero or not is_in_number)
    is_in_number = letter.is_digit()
    kept.push_char(letter)
  }

  kept
}

fn shapes(key: Str) -> List<u8> {
  key.bytes.map(byte => match byte {
    'i' | 'l' => '1'
    'o' => '0'
    else => byte
  })
}

fn digits(key: Str) -> List<u8> { key.bytes.filter(byte => byte.is_digit()) }

// The edit distance, in which swapping two neighbours counts as one edit.
fn slips_between(written: [Char], mark: [Char]) -> Int {
  var row = List.filled_by(mark.size + 1, at => Int(at))
  var above = copy row, two_above = copy row
  for i, letter in written {
    swap(edit two_above, edit above)
    swap(edit above, edit row)
    row[0] = i + 1
    for j, other in mark {
      var best =
        min(above[j] + (if letter == other { 0 } else { 1 }), min(above[j + 1], row[j]) + 1)
      if i > 0 and j > 0 and letter == mark[j - 1] and written[i - 1] == other {
        best = min(best, two_above[j - 1] + 1)
      }

      row[j + 1] = best
    }
  }

  row[mark.size]
}
