test "a memo agrees with a plain list" (keys: List<(u8, Bool)>, room: u8) {
  var memo = Memo.with_room<Int>(room % 8), model = List<Key>()
  for (first, second) in keys {
    key = Key { first, second: u64(second) << 63 }
    expect memo.find(key) == model.find(key)
    if not model.has(key) {
      expect memo.add(key, -model.size) == model.size
      model.push(key)
    }

    expect model.find(key) == -memo.at(memo.find(key) else panic("it has been added"))
    memo.forget_if_over(20)
    if model.size > 20 { model.clear() }
  }
}
