type Step = add(u16) | remove(u16) | flip(u16) | add_if(u16, Bool)

// This is more than the 64 words that `list` looks at together.
const room: u16 = 4200

fn listed(words: [u64]) -> List<u32> {
  var found = List<u32>()
  list(words, 0, edit found)
  found
}

fn set_of(indexes: [u16]) -> List<u64> {
  var words = empty(room)
  for index in indexes { add(edit words, index % room) }
  words
}

fn indexes_where(is_in: fn(u32) -> Bool) -> List<u32> {
  List.filled_by(room, i => u32(i)).filter(is_in)
}

test "a set agrees with a list of Bools" (steps: List<Step>) {
  var words = empty(room), model = List.filled(room, false)
  for step in steps {
    match step {
      :add(index) => {
        add(edit words, index % room)
        model[index % room] = true
      }
      :remove(index) => {
        remove(edit words, index % room)
        model[index % room] = false
      }
      :flip(index) => {
        flip(edit words, index % room)
        model[index % room] = not model[index % room]
      }
      :add_if(index, is_wanted) => {
        add_if(edit words, index % room, is_wanted)
        if is_wanted { model[index % room] = true }
      }
    }
  }

  expected = indexes_where(index => model[index])
  expect indexes_where(index => has(words, index)) == expected
  expect listed(words) == expected and count(words) == expected.size
}

test "one set is added to another, or removed from it" (first: List<u16>, second: List<u16>) {
  var words = set_of(first)
  other = set_of(second)
  add_all(edit words, other)
  expect words == set_of(first + second)

  remove_all(edit words, other)
  expect words == set_of(first.filter(index => not has(other, index % room)))
}
