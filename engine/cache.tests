import ./samples { row_of }

type Window = Int where 1 <= it <= 40
type Step = push(count: SmallCount) | clear
type SmallCount = Int where 1 <= it <= 50
type Steps = List<Step> where it.size <= 8

fn halves(numbers: [F32]) -> List<F16> { numbers.map(number => F16.from_f32(number)) }

fn Cache.add(edit self, key: [F32], value: [F32]) {
  @push(halves(key), halves(value), proof_only(Source { position: 0, token: 0, head: 0 }))
}

// Returns the first number of each key and value, from the oldest position to the newest.
fn Cache.contents(self) -> List<(F32, F32)> {
  List.filled_by(@size, index => {
    slot = (@next_slot - @size + index).floor_mod(@window())
    (row_of(@keys, slot)[0], row_of(@values, 0)[slot])
  })
}

fn Cache.answer(self, queries: [F32]) -> List<F32>? {
  var scores = List.filled(queries.size / @head_size() * @window(), F32(0))
  var outputs = List.filled(queries.size, F32(0))
  if @attend(queries, edit scores, edit outputs) { outputs } else { none }
}

test "the cache agrees with a list that drops its first item" (window: Window, steps: Steps) {
  var cache = Cache.new(window, 1), plain = List<(F32, F32)>(), number = F32(0)
  for step in steps {
    match step {
      :push(count) => for _ in 0..count {
        number += 1.0
        cache.add([number], [-number])
        plain.push((number, -number))
        if plain.size > window { _ = plain.remove(0) }
      }
      :clear => {
        cache.clear()
        plain.clear()
      }
    }

    expect cache.contents() == plain
  }
}

test "attention finds a value by its key, until that position is dropped" {
  var cache = Cache.new(2, 2)
  cache.add([1.0, 0.0], [10.0, 20.0])
  cache.add([0.0, 1.0], [30.0, 40.0])
  expect cache.answer([1000.0, 0.0]) == [10.0, 20.0]
  expect cache.answer([0.0, 1000.0]) == [30.0, 40.0]
  expect cache.answer([0.0, 1000.0, 1000.0, 0.0]) == [30.0, 40.0, 10.0, 20.0]

  cache.add([0.0, -1.0], [50.0, 60.0])
  expect cache.answer([1000.0, 0.0]) == [40.0, 50.0]
}

test "attention ignores what was there before a clear" {
  var cache = Cache.new(3, 1)
  for _ in 0..3 { cache.add([9.0], [9.0]) }
  cache.clear()
  cache.add([1.0], [2.0])
  expect cache.answer([1.0]) == [2.0]
}

test "a score that overflows is reported" {
  var cache = Cache.new(1, 1)
  cache.add([2.0], [1.0])
  expect cache.answer([F32.max_value()]) is none
  expect cache.answer([1.0, F32.max_value()]) is none
}
