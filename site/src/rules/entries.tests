test "a semicolon, a tab or a line break ends a name, and a comma doesn't" {
  expect split("") == [""]
  expect split("Doe, Jane;") == ["Doe, Jane", ""]
  expect split("a, b;c\td\ne\rf") == ["a, b", "c", "d", "e", "f"]
}

test "quotes round a name keep its semicolon, but a stray one doesn't swallow the next name" {
  expect split(`a; "b; c";d`) == ["a", ` "b; c"`, "d"]
  expect split(`12" Pipe;Bolt`) == [`12" Pipe`, "Bolt"]
  expect split("\"Acme\nBolt;Crown") == [`"Acme`, "Bolt", "Crown"]
}
