fn object_at(address: Address) -> Value { Value.reference(address, 0, 0) }

test "a target is forgotten with its last weak reference" {
  var weak = WeakTable.new()
  for address in [1, 2] { weak.add(address, object_at(0)) }
  weak.forget(1)
  expect weak.get(1) is none and weak.get(2) == object_at(0)

  weak.forget(2)
  expect weak.links.is_empty() and weak.targets.is_empty()
}

test "an old weak reference has nothing to do with a new target that looks the same" {
  var weak = WeakTable.new()
  weak.add(1, object_at(0))
  weak.forget(0)
  weak.add(2, object_at(0))
  expect weak.get(1) == Value.nil()

  weak.forget(1)
  expect weak.get(2) == object_at(0)
}
