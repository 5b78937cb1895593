// Remembers values by keys of 16 bytes. It's much quicker than a Map, and numbers its entries in
// the order that they were added.
import ./bracket { Bracket }

pub data Key { first: u64, second: u64 }

pub fn Key.of(value: Bracket) -> Key {
  Key { first: u64.wrap(value.low.bits), second: u64.wrap(value.high.bits) }
}

fn Key.hash(self) -> Int {
  Int(((@first *% 0x9e37_79b9_7f4a_7c15 +% @second) *% 0xd6e8_feb8_6659_fd93) >> 32)
}

// Each bucket has an entry's number plus one, or zero if it's free. There's a power of two of them,
// and most are free, so that a search nearly always ends at the first.
pub type Memo<V> { pub readonly entries: List<(Key, V)> = [], buckets: List<u32> = [0, 0, 0, 0] }

const buckets_per_entry = 4

pub fn Memo.new<V>() -> Memo<V> { Memo<V> {} }

pub fn Memo.size<V>(self) -> Size { @entries.size }

// Saves growing in many steps.
pub fn Memo.with_room<V>(count: Size) -> Memo<V> {
  var memo = Memo<V> { buckets: List.filled(buckets_per_entry << count.bit_width(), 0) }
  memo.entries.reserve(count)
  memo
}

pub inline fn Memo.find<V>(self, key: Key) -> Size? {
  claim if result is some(number) { number < @entries.size and @entries[number].0 == key }

  var bucket = key.hash()
  loop {
    number = try Size.of(Int(@buckets[bucket & (@buckets.size - 1)]) - 1)
    if @entries[number].0 == key { return number }
    bucket += 1
  }
}

pub fn Memo.at<V>(self, number: Size) -> edit V { @entries[number].1 }

// The key has to be new. Returns its number.
pub inline fn Memo.add<V>(edit self, key: Key, take value: V) -> Size {
  claim result == old @entries.size and identical(@entries, old @entries + [(key, old value)])

  if @entries.size * buckets_per_entry == @buckets.size { @grow() }
  @entries.push((key, value))
  @link(@entries.size - 1)
  @entries.size - 1
}

// Keeps a memo that's only there for speed from growing with the input.
pub fn Memo.forget_if_over<V>(edit self, count: Size) {
  claim @entries.is_empty() or identical(@entries, old @entries)

  if @entries.size > count {
    @entries.clear()
    @buckets.fill(0)
  }
}

fn Memo.grow<V>(edit self) {
  @buckets = List.filled(@buckets.size * 2, 0)
  for number in 0..@entries.size { @link(number) }
}

inline fn Memo.link<V>(edit self, number: Size) {
  var bucket = @entries[number].0.hash()
  while @buckets[bucket & (@buckets.size - 1)] != 0 { bucket += 1 }
  @buckets[bucket & (@buckets.size - 1)] = u32(number + 1)
}
