test "every number in a list is read" (first: RimHoles, rest: List<RimHoles>) {
  text = "{first}" + rest.map(number => ",{number}").join("")
  expect HoleList.read(text)?.numbers == [first] + rest
}

test "leading zeros are allowed" {
  expect HoleList.read("08,002") == HoleList { numbers: [8, 2] }
}

test "anything else is refused" {
  item = each(
    "",
    "0",
    "1001",
    "-2",
    "+2",
    "2.0",
    " 2",
    "2 ",
    "2 8",
    "2-4",
    "0x2",
    "1_0",
    "two",
    "٢",
    "18446744073709551618",
  )
  expect HoleList.read(each("{item}", "8,{item}", "{item},8")) is none
}
