// Holds something for each of the few registers or instructions that a group uses. Clearing it
// takes no time, since a place only counts if the item there has its key.
pub type Sparse<T: Owned> { places: List<u32>, items: List<(u32, T)> = [] }

pub fn Sparse.new(keys: Size) -> Sparse<T> { Sparse { places: List.filled(keys, u32(0)) } }

pub inline fn Sparse.get(self, key: u32) -> read T? {
  item = try @items.get(try @places.get(key))
  if item.0 == key { item.1 } else { none }
}

pub inline fn Sparse.put(edit self, key: u32, take value: T) {
  claim identical(@get(key), some(value))
  claim every other: u32 {
    other == key or identical(@get(other), (old self).get(other))
  }

  if @get(key) is none {
    @places[key] = u32(@items.size)
    @items.push((key, value))
  } else {
    @items[@places[key]].1 = value
  }
}

pub inline fn Sparse.get_or_add(edit self, key: u32, make: fn() -> T) -> edit T {
  if @get(key) is none { @put(key, make()) }
  @items[@places[key]].1
}

pub fn Sparse.clear(edit self) {
  claim every key: u32 { @get(key) is none }

  @items.clear()
}

pub fn Sparse.sum(self, f: fn(T) -> Int) -> Int { @items.sum(item => f(item.1)) }
