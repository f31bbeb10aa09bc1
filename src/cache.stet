// A map that's only there to save time, so it may forget. Once its entries have used up its room,
// it drops them all and starts again.

// About how many words of memory a map takes for an entry that holds a short list.
pub const words_per_entry = 8

pub type Cache<K: Key + Owned, V: Owned> {
  pub readonly entries: Map<K, V> = Map(),

  // A new cache has none, and gets its room with its first entry.
  words_left: i128 = 0,
}

pub fn Cache.new() -> Cache<K, V> {
  claim result.entries.size == 0

  Cache {}
}

// Whether the next `put` will start again.
pub fn Cache.is_full(self) -> Bool { @words_left <= 0 }

// `room` is how many words it may take if it starts again, and `words` is what this entry takes.
internal fn Cache.put(
  edit self,
  take key: K,
  take value: V,
  room: Int,
  words: i128 = words_per_entry,
) {
  proved require room >= 0 and words >= 0

  if @is_full() {
    @entries.clear()
    @words_left = room
  }

  @words_left -= words
  _ = @entries.put(key, value)
}

test "a cache starts again once its entries have used up its room" {
  var cache = Cache<Int, Bool>.new()
  room = 4 * words_per_entry
  cache.put(1, true, room)
  cache.put(2, true, room, words: 2 * words_per_entry)
  expect not cache.is_full()
  cache.put(3, true, room)
  expect cache.is_full() and cache.entries.keys() == [1, 2, 3]
  cache.put(4, true, room)
  expect cache.entries.keys() == [4]
}
