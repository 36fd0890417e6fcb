fn parsed(text: Str) -> Template {
  earlier: Map<Text, Size> = Map.of_pairs([("a", 0)])
  parse(json.parse(text).root(), earlier)
}

test "placeholders are found at any depth, in written order, however the marker is spelled" {
  args = parsed(`{"x": [1.50, {"$from": "a/1"}], "y": {"z": {"\u0024from": "a"}}, "s": "$from"}`)
  expect args.holes.map(hole => hole.text) == ["a/1", "a"]
  expect args.fill(["true", "[]"]) == `{"x":[1.50,true],"y":{"z":[]},"s":"$from"}`
}

expect parsed(`{"$from":"a"}`).fill(["7"]) == "7"

test "a malformed placeholder is refused, and not passed on as data" {
  text = each(
    `{"$from":1}`,
    `{"$from":null}`,
    `{"$from":"a","x":1}`,
    `[{"$from":{"$from":"a"}}]`,
    `{"$from":"a","skip":"yes"}`,
    `{"$from":"a","skip":1}`,
  )
  expect parsed(text) fails json.Error { .. }
}

test "a stand-in is any JSON, and is written as other arguments are" {
  (written, stand_in) = each(
    ("null", "null"),
    (`{"else": [1.50, "$from"]}`, `{"else":[1.50,"$from"]}`),
    (`"\ud83d"`, `"\ud83d"`),
  )
  expect parsed(`{"$from":"a","else":X}`.replace("X", written)).holes[0].cover.stand_in == stand_in
}

test "a stand-in can't hold a placeholder, however it's spelled or however deep it is" {
  deep = "[".repeat(150) + `{"$from":"a"}` + "]".repeat(150)
  written = each(`{"$from":"a"}`, `[{"a":{"$from":"a"}}]`, `{"x":1,"\u0024from":null}`, deep[..])
  expect parsed(`{"$from":"a","else":X}`.replace("X", written)) fails json.Error { .. }
}

test "a placeholder can't hide below the parser's depth" {
  expect parsed("[".repeat(150) + `{"$from":"a"}` + "]".repeat(150)) fails json.Error { .. }
}

test "filling changes only the placeholders" (beside: json.Sample, answer: json.Sample) {
  if has_marker(beside.tree()) { return }
  (other, value) = (beside.tree().json(), answer.tree().json())
  expect parsed("[{other},\{\"$from\":\"a\"}]").fill([value]) == "[{other},{value}]"
}

expect has_marker(json.parse(`[{"a":{"b":1,"$from":null}}]`).tree())
expect not has_marker(json.parse(`{"from":["$from"]}`).tree())

// The claim on `parse` leaves this out.
test "half a surrogate pair is passed on, and hides no placeholder" {
  args = parsed(`["\ud83d", {"\ud83d": {"$from": "a"}}]`)
  expect args.fill(["1"]) == `["\ud83d",{"` + "\u{fffd}" + `":1}]`
}
