// Ranks the catalog's marks by how likely a hand-written name is to mean each. It only proposes:
// nothing here attaches a name.
import extra/fuzzy
import ./catalog { Catalog }

const shortlist_size = 5

// How a mark's folded name relates to the one that was written, with the likeliest first.
type Likeness =
  | same
  | look_alike   // They differ only as l and 1, or O and 0, do.
  | abbreviated  // One has the other's letters in order, and they have the same digits.
  | one_slip     // A character is wrong, missing or extra, or two are swapped.
  | partial      // One has the other's letters in order.
  | distant

data Candidate { index: Size, likeness: Likeness, score: Int, slips: Int }

// Returns the positions of the closest marks, best first. Every mark with the same folded name is
// among them, however many there are, so that searching for a mark's name always finds it.
pub fn closest(known: Catalog, name: Str) -> List<Size> {
  claim every index in result { index < known.marks.size }

  key = catalog.fold(name)
  query = fuzzy.query(key)
  var candidates =
    List.filled_by(known.keys.size, index => { compare(key, query, index, known.keys[index]) })

  candidates.sort_by(one => (Int(one.likeness), -one.score, one.slips))
  count = max(shortlist_size, candidates.count(one => one.likeness == :same))
  candidates.first_items(count).map(one => one.index)
}

fn compare(key: Str, query: fuzzy.Query, index: Size, mark_key: Str) -> Candidate {
  claim result.index == index

  // Crews both shorten names and spell them out, so either name may be the one inside the other.
  score = query.score(mark_key) else fuzzy.query(mark_key).score(key)
  slips = slips_between(key.char_list(), mark_key.char_list())
  likeness: Likeness = if slips == 0 {
    :same
  } else if shapes(key) == shapes(mark_key) {
    :look_alike
  } else if score is not none and digits(key) == digits(mark_key) {
    :abbreviated
  } else if slips == 1 {
    :one_slip
  } else if score is not none {
    :partial
  } else {
    :distant
  }

  // A slip that leaves the letters in order is no likelier than one that doesn't.
  Candidate { index, likeness, score: if likeness == :one_slip { 0 } else { score else 0 }, slips }
}

fn shapes(key: Str) -> List<u8> {
  key.bytes.map(byte => match byte {
    'i' | 'l' => '1'
    'o' => '0'
    else => byte
  })
}

fn digits(key: Str) -> List<u8> { key.bytes.filter(byte => byte.is_digit()) }

// The edit distance, in which swapping two neighbours counts as one edit.
fn slips_between(written: [Char], mark: [Char]) -> Int {
  var row = List.filled_by(mark.size + 1, at => Int(at))
  var above = copy row, two_above = copy row
  for i, letter in written {
    swap(edit two_above, edit above)
    swap(edit above, edit row)
    row[0] = i + 1
    for j, other in mark {
      var best =
        min(above[j] + (if letter == other { 0 } else { 1 }), min(above[j + 1], row[j]) + 1)
      if i > 0 and j > 0 and letter == mark[j - 1] and written[i - 1] == other {
        best = min(best, two_above[j - 1] + 1)
      }

      row[j + 1] = best
    }
  }

  row[mark.size]
}
