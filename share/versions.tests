fn after(change: Change) -> List<Text> {
  original = [
    Ingredient { id: 1, amount: "50 g", name: "butter" },
    Ingredient { id: 2, amount: "", name: "salt" },
  ]
  adopt(change, original).map(it => it.label())
}

test "adopting a change alters only its own ingredient" {
  expect after(:left_out("butter")) == ["salt"]
  expect after(:doubled("butter")) == ["2 × 50 g butter", "salt"]
  expect after(:doubled("salt")) == ["50 g butter", "extra salt"]
  expect after(changes.replacing("butter", "lard")) == ["50 g lard", "salt"]
  expect after(:other("Fried it")) == ["50 g butter", "salt"]
}
