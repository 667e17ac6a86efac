test "keys differ, and any letter or digit can be in any of their ten places" {
  keys = List.filled_by(1000, _ => Key.new().text)
  expect keys.all(key => key.size == 10 and could_be(key)) and Set.of(keys).size == keys.size
  for place in 0..10 { expect Set.of(keys.map(key => key[place])).size == 36 }
}

test "only the whole key matches" {
  key = Key { text: "0a1b2c3d4e" }
  expect key.matches("0a1b2c3d4e")
  expect not key.matches(each("", "0a1b2c3d4", "a1b2c3d4e", "0a1b2c3d4f", "0a1b2c3d4e0"))
}
