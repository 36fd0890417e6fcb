fn parsed(text: Str) -> Pointer {
  earlier: Map<Text, Size> = Map.of_pairs([("town", 0), ("districts", 1)])
  parse(json.parse(json.quote(text)).root(), earlier)
}

expect parsed("town") == Pointer { call: 0, steps: [], text: "town" }
expect parsed("districts/*/wards/*").steps == [:star(0), :key("wards"), :star(1)]
expect parsed("town/a~1b/~2/~01/").steps == [:key("a/b"), :key("*"), :key("~1"), :key("")]
expect parsed("town" + "/*".repeat(8)).star_count() == 8

test "a path is refused for an unknown call, a bad escape or too many stars" {
  text = each("", "/town", "totals/0", "town/~", "town/~3", "town/~~0", "town/*/*/*/*/*/*/*/*/*")
  expect parsed(text) fails json.Error { .. }
}

test "only digits or a star pick an item of a list" {
  expect Step.key("12").index([]) == 12
  expect Step.star(1).index([4, 7]) == 7
  expect Step.key(each("", "-1", "+1", "one", "99999999999999999999")).index([]) is none
}
