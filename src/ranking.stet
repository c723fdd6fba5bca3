// Ranks the catalog's marks by how likely a hand-written name is to mean each. It only proposes:
// nothing here attaches a name.
import unicode
import extra/fuzzy
import ./catalog { Catalog, fold }

const shortlist_size = 5

// How a mark's folded name relates to the one that was written, with the likeliest first. After the
// first two, punctuation is ignored.
type Likeness =
  | same
  | repunctuated  // They differ only in punctuation.
  | look_alike    // They differ only as l and 1, or O and 0, do, or in leading zeros.
  | abbreviated   // One has the other's letters in order, and they have the same digits.
  | one_slip      // A character is wrong, missing or extra, or two are swapped.
  | partial       // One has the other's letters in order.
  | distant

// How far a mark is from the name. Each field only breaks the ties of those above it.
data Distance {
  // This is a Likeness's position. It comes first, since a fuzzy score can favour a mark with
  // another number, and gives nothing to a name with a slip.
  likeness: Int,

  // This is the fuzzy score, negated. It tells a likely short form from an unlikely one.
  looseness: Int,

  // Marks that have no score, such as the distant ones, go by how much would have to be retyped.
  slips: Int,

  // A mark with the name's own number is the likelier of two that are otherwise as close.
  has_other_digits: Bool,
}

Distance is Ordered

data Candidate { index: Size, distance: Distance }

// A folded name. `plain` has no punctuation, and `short` has no leading zeros either.
data Name { key: Str, plain: Text, short: Text }

// Reads 1-02 as the number 102.
fn Name.joined(key: Str) -> Name {
  plain = unpunctuated(key)
  Name { key, short: unpadded(plain), plain }
}

// Reads 1-02 as the numbers 1 and 2.
fn Name.parted(key: Str) -> Name {
  Name { key, plain: unpunctuated(key), short: unpunctuated(unpadded(key)) }
}

// The name that was written, read both ways, with what each comparison needs worked out once.
data Written { joined: Search, parted: Search }
data Search { name: Name, query: fuzzy.Query, digits: List<u8> }

fn Search.new(take name: Name) -> Search {
  Search { query: fuzzy.query(name.short), digits: digits(name.short), name }
}

// Returns the positions of the closest marks, best first. Every mark with the same folded name,
// punctuation aside, is among them, however many there are, so that searching for a mark's name
// always finds it.
pub fn closest(catalog: Catalog, name: Str) -> List<Size> {
  claim every index in result { index < catalog.marks.size }

  key = fold(name)
  written = Written { joined: Search(Name.joined(key)), parted: Search(Name.parted(key)) }
  candidates = List.filled_by(catalog.keys.size, index => Candidate {
    index,
    distance: written.distance_to(catalog.keys[index]),
  })

  in_order_shown(shortlist(candidates), key, catalog)
}

// Picks the marks to offer. Their distances leave out punctuation, so that it can't hide one.
fn shortlist(take candidates: List<Candidate>) -> List<Candidate> {
  candidates.sort_by(one => one.distance)
  alike = candidates.count(one => one.distance.likeness <= Int(Likeness.repunctuated))
  candidates.truncate(max(shortlist_size, alike))
  candidates
}

// Of marks that are as close, the one that's punctuated more like the name is shown first.
fn in_order_shown(picked: [Candidate], key: Str, catalog: Catalog) -> List<Size> {
  letters = unpadded(key).char_list()
  picked
    .sorted_by(
      one => (one.distance, slips_between(letters, unpadded(catalog.keys[one.index]).char_list()))
    )
    .map(one => one.index)
}

// Punctuation parts a number only where that gives the two names the same digits.
fn Written.distance_to(self, mark_key: Str) -> Distance {
  if digits(unpadded(mark_key)) == @parted.digits {
    @parted.distance_to(Name.parted(mark_key))
  } else {
    @joined.distance_to(Name.joined(mark_key))
  }
}

fn Search.distance_to(self, mark: Name) -> Distance {
  // Crews both shorten names and spell them out, so either name may be the one inside the other.
  score = @query.score(mark.short) else fuzzy.query(mark.short).score(@name.short)
  slips = slips_between(@name.short.char_list(), mark.short.char_list())
  has_other_digits = @digits != digits(mark.short)
  likeness: Likeness = if @name.key == mark.key {
    :same
  } else if @name.plain == mark.plain {
    :repunctuated
  } else if @name.short == mark.short or shapes(@name.plain) == shapes(mark.plain) {
    :look_alike
  } else if score is not none and not has_other_digits {
    :abbreviated
  } else if slips == 1 {
    :one_slip
  } else if score is not none {
    :partial
  } else {
    :distant
  }

  // A slip that leaves the letters in order is no likelier than one that doesn't.
  looseness = if likeness == :one_slip { 0 } else { -(score else 0) }
  Distance { likeness: Int(likeness), looseness, slips, has_other_digits }
}

// A name that's all punctuation keeps it, since an empty one would be inside every other.
fn unpunctuated(key: Str) -> Text {
  var kept = ""
  for letter in key.chars {
    if not unicode.is_punctuation_or_symbol(letter) { kept.push_char(letter) }
  }

  if kept.is_empty() { key } else { kept }
}

// Drops each number's leading zeros, which a catalog often has and a crew often leaves out.
fn unpadded(key: Str) -> Text {
  var kept = "", is_leading_zero = false, is_in_number = false
  for letter in key.chars {
    if is_leading_zero and letter.is_digit() { _ = kept.pop() }
    is_leading_zero = letter == '0' and (is_leading_zero or not is_in_number)
    is_in_number = letter.is_digit()
    kept.push_char(letter)
  }

  kept
}

fn shapes(key: Str) -> List<u8> {
  key.bytes.map(byte => match byte {
    'i' | 'l' => '1'
    'o' => '0'
    else => byte
  })
}

fn digits(key: Str) -> List<u8> { key.bytes.filter(byte => byte.is_digit()) }

// The edit distance, in which swapping two neighbours counts as one edit.
fn slips_between(written: [Char], mark: [Char]) -> Int {
  var row = List.filled_by(mark.size + 1, at => Int(at))
  var above = copy row, two_above = copy row
  for i, letter in written {
    swap(edit two_above, edit above)
    swap(edit above, edit row)
    row[0] = i + 1
    for j, other in mark {
      var best =
        min(above[j] + (if letter == other { 0 } else { 1 }), min(above[j + 1], row[j]) + 1)
      if i > 0 and j > 0 and letter == mark[j - 1] and written[i - 1] == other {
        best = min(best, two_above[j - 1] + 1)
      }

      row[j + 1] = best
    }
  }

  row[mark.size]
}
