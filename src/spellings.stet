// Compares a snapshot's names without reading them again. A name may be very long, millions of
// objects may have it, and two names may have the same text.

// Whether two names have the same number in `spellings` just if they have the same text.
pub spec fn are_for(names: [Text], spellings: [Int]) -> Bool {
  spellings.size == names.size and every a in 0..names.size {
    every b in 0..names.size { (spellings[a] == spellings[b]) == (names[a] == names[b]) }
  }
}

// A name's *spelling* is the number of the first name that has its text.
pub fn of(names: [Text]) -> List<Int> {
  claim are_for(names, result)

  var firsts = Map<Text, Int>(), spellings = List<Int>()
  for i, name in names {
    invariant spellings.size == i
    invariant every k in 0..i { firsts.get(names[k]) == spellings[k] }
    invariant every text, first in firsts { 0 <= first < i and names[first] == text }

    spellings.push(firsts.get_or_insert(name, i))
  }

  spellings
}
