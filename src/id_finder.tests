fn found(line: [u8], piece_size: Size = 1) -> Int? {
  var finder = IdFinder("")
  for piece in line.chunks(piece_size) { finder.add(piece) }
  finder.id
}

test "the id is found among any other members, however the line is split" (
  id: Int,
  sample: json.Sample,
  text: Text,
  piece_size: u8,
) {
  var members: List<Text> = [
    "\"ok\": {sample.tree().json()}",
    "\"error\": {json.quote(text)}",
    `"x": {"y":0,"id":9}`,
  ]
  members.insert(each(0..=3), "\"id\": {id}")
  expect found(" \{{members.join(", ")}}", Int(piece_size) + 1) == id
}

expect found(`{"ok":"\",\"id\":9,\\","\u0069d":1}`) == 1
expect found(`{"ok":NaN,"id":1}`) == 1
expect found(`{"id":` + " ".repeat(251) + "12}") == 12

test "an id isn't guessed from a part of one, or from a value" {
  line = each(`{"id":12`, `{"id":"1"}`, `{"id":1 2}`, `{"ok":{"x":0,"id":1}}`, `[{"id":1}]`, "")
  expect found(line) is none
  expect found(`{"id":` + "1".repeat(300) + "}") is none
}
