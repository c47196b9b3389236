// Why attention reads just the latest entries.

part of cache

proof fn slots_are_visible(cache: Cache) {
  spec entries = cache.visible()
  claim every slot in 0..cache.size { cache.keys.row(slot, cache.head_size()) == entries[slot].key }
  claim every at in 0..cache.head_size() {
    cache.values.row(at, cache.size) == entries.map(entry => entry.value[at])
  }
}
