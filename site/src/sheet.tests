import ./helpers { first_format }
import ./sample

fn saved() -> Text { json.encode(sample.first_sheet()) }

test "a sheet reads back as it was written" {
  expect json.try_decode<Sheet>(saved()) == sample.first_sheet()
}

test "a sheet in the first format is read, and always has a reserve" {
  expect json.try_decode<Sheet>(first_format) == sample.first_sheet()
  expect json.try_decode<Sheet>(first_format.replace(":12.0", ":0.0"))?.day.reserve == 0
}

test "a sheet from before a load could be left behind is read with none left" {
  expect saved().contains(`,"is_left_behind":false`)
  expect json.try_decode<Sheet>(saved().replace(`,"is_left_behind":false`, ""))
    == sample.first_sheet()
}

test "a strip limit is read back, unless it isn't a weight" {
  var short = sample.first_sheet()
  short.day.stops[1].strip_limit = 3300
  written = json.encode(short)
  expect json.try_decode<Sheet>(written) == short
  expect json.try_decode<Sheet>(written.replace(":3300.0", ":0.0")) is none
}

test "a sheet that the page couldn't have made isn't read" {
  (good, bad) = each(
    (`"weight":190.0`, `"weight":-190.0`),
    (`"id":2,"kind"`, `"id":3,"kind"`),
    (`"id":2,"name":"Akiachak"`, `"id":1,"name":"Akiachak"`),
    (`"id":2,"weight"`, `"id":1,"weight"`),
    (`"compartment":5`, `"compartment":6`),
    (`"drop_off":2`, `"drop_off":6`),
    (`"kind":"pilot"`, `"kind":"freight"`),
    (`"is_left_behind":false},{"id":2`, `"is_left_behind":true},{"id":2`),
  )
  expect saved().contains(good)
  expect json.try_decode<Sheet>(saved().replace(good, bad)) is none
}
