fn stocks(arguments: [Setting]) -> List<(Text, Int)> {
  uses_of("--stock", arguments).map(use => ("{use.value}", use.position))
}

test "a value follows its option, or is joined to it" {
  expect stocks(["--stock", "a", "--hub", "8", "--stock=b=c", "--stock="])
    == [("a", 1), ("b=c", 4), ("", 5)]
}

test "a longer name is another option, and a use has a value" {
  expect stocks(["--stocks", "a", "--stocks=a", "stock", "--stock"]).is_empty()
}
