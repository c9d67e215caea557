type Key = u32 where it < 4
type Step = put(Key, Int) | clear

test "a Sparse agrees with a Map" (steps: List<Step>) {
  var sparse = Sparse<Int>(4), map = Map<u32, Int>()
  for step in steps {
    match step {
      :put(key, number) => {
        sparse.put(key, number)
        map[key] = number
      }
      :clear => {
        sparse.clear()
        map.clear()
      }
    }

    for key in 0..4 { expect sparse.get(u32(key)) == map.get(u32(key)) }
  }
}
