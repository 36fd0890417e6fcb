fn read_in_pieces(text: [u8], piece_size: Size, room: Int = Int.max_value()) -> Answer? {
  var line = Line.held([])
  for piece in text.chunks(piece_size) { line.add(piece, bytes => bytes <= room) }
  line.answer()
}

test "an answer is passed on as written, however its line is split" (
  id: Int,
  sample: json.Sample,
  piece_size: u8,
) {
  value = sample.tree().json()
  for unused in ["", `"error":null,`, `"error" : null ,`] {
    expect read_in_pieces("\{{unused}\"ok\":{value},\"id\":{id}}\r", Int(piece_size) + 1)
      == Answer { id, outcome: :answer(value) }
  }
}

test "only null marks a member as unused" {
  members = each(
    `"ok":"null","error":"x"`,
    `"ok":1,"error":"null"`,
    `"ok":1,"error":""`,
    `"ok":1,"error":false`,
    `"ok":null,"error":7`,
  )
  expect read_in_pieces("\{\"id\":1,{members}}", 4096)?.outcome is some(:failure(why))
    and why.kind is :bad_answer
}

test "a line that's too long fails its request, even if the id comes last" {
  extra = each(0, 1, 100_000)
  line = `{"ok":1,`.pad_end(limits.max_answer_line_size - 7 + extra) + `"id":5}`
  Answer { id, outcome } = read_in_pieces(line, 4096) else panic("there's no id")
  expect id == 5
  expect if extra == 0 {
    outcome == :answer("1")
  } else {
    outcome is :failure(why) and why.kind is :too_large
  }
}

test "memory may run short anywhere in a line" {
  line = `{"ok":[1,2,3],"id":50}`
  room = each(0..line.size) * bytes_per_line_byte
  expect read_in_pieces(line, 1, room) == Answer { id: 50, outcome: :failure(failure.overloaded()) }
}
