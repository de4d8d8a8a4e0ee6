test "a malformed line is refused" {
  line = each(
    "",
    "open a 0 done",
    "OPEN a 0",
    "OPEN a 0 done more",
    "OPEN  a 0 done",
    "OPEN é 0 done",
    "OPEN /a 0 done",
    "OPEN a/ 0 done",
    "OPEN a//b 0 done",
    "OPEN a 0 do/ne",
    "OPEN a -1 done",
    "OPEN a 9223372036854775808 done",
    "ADD a q 1 carriage\rreturn",
    "ADD a q 0 never tried",
    "ON a maybe done",
    "TAKE q 0",
    "TAKE q 604801",
    "ACK 1",
    "STATUS /",
    "LIST",
  )
  expect parse(line) fails BadSyntax {}
}

test "names and payloads are accepted up to their limits" {
  (name, payload) = ("n".repeat(512), "p".repeat(16_384))
  expect parse("ADD {name} {name} 1 {payload}") is :command(:add(..))
  expect parse("ADD {name}n {name} 1 {payload}") fails BadSyntax {}
  expect parse("ADD {name} {name}n 1 {payload}") fails BadSyntax {}
  expect parse("ADD {name} {name} 1 {payload}p") fails BadSyntax {}
}
