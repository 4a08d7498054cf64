import ./helpers { kind, short_row, small_plan }
import ./rooms { Row }

test "a file is refused if it breaks a limit, or gives two rows or two kinds one id" {
  text = json.encode(small_plan([kind(7, "Town", 999), kind(8, "Other", 1)], rows: [
    Row { ..short_row, id: 14 },
    Row { ..short_row, id: 15, y: 3000 },
  ]))

  expect read(text) is not none
  (sound, broken) = each(
    (`"id":15`, `"id":14`),
    (`"id":15`, `"id":16`),
    (`"id":8`, `"id":7`),
    (`"id":8`, `"id":10`),
    (`"count":999`, `"count":1000`),
    (`"slots":6`, `"slots":134`),
    (`"width":8000`, `"width":40001`),
    (`"depth":6000`, `"depth":3999`),
  )

  expect read(text.replace(sound, broken)) is none
}
