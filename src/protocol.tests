import ./client { parse }

test "a malformed line is refused" {
  line = each(
    "",
    "open a 0 done",
    "OPEN a 0",
    "OPEN a 0 done more",
    "OPEN  a 0 done",
    "OPEN é 0 done",
    "OPEN /a 0 done",
    "OPEN a/ 0 done",
    "OPEN a//b 0 done",
    "OPEN a 0 do/ne",
    "OPEN a -1 done",
    "OPEN a 9223372036854775808 done",
    "ADD a q 1 carriage\rreturn",
    "ADD a q 0 never tried",
    "ON a maybe done",
    "TAKE q 0",
    "TAKE q 604801",
    "TAKE q 30 3601",
    "ACK 1",
    "ACK 1 9223372036854775807",
    "STATUS /",
    "LIST",
    "LIST a/",
    "RERUN a",
    "RERUN a b more",
    "FAILED",
    "FAILED /",
    "FAILED a a",
    "FAILED a a -1",
    "FAILED a a 1 more",
    "FAIL 1 1 carriage\rreturn",
    "RETRY 1 1",
    "RETRY 1 1 ",
    "RETRY 1 1 1.5",
    "RETRY 1 1 +1",
    "RETRY 1 1 604801",
    "RETRY 1 1 5 carriage\rreturn",
    "GROUP 1\nRETRY 1 1 5",
    "ACK 1 1 1 more",
    "GROUP 1 more",
    "GROUP 10001",
    "GROUP 1\nTAKE q 30",
    "GROUP 1\nGROUP 0",
  )
  expect parse(line) fails :syntax
}

test "a line that isn't UTF-8 is refused" {
  expect read_request(() => concat(["ADD a q 1 ", [0xff]])) fails :syntax
}

test "names and payloads are accepted up to their limits" {
  (name, payload) = ("n".repeat(512), "p".repeat(16_384))
  expect parse("ADD {name} {name} 1 {payload}") is :command(:step(:add(..)))
  expect parse("ADD {name}n {name} 1 {payload}") fails :syntax
  expect parse("ADD {name} {name}n 1 {payload}") fails :syntax
  expect parse("ADD {name} {name} 1 {payload}p") fails :syntax
}

test "a reason may have 1,024 bytes" {
  request = each("FAIL 1 1", "RETRY 1 1 604800")
  expect parse("{request} {"é".repeat(512)}") is :command(:fail_job(..))
  expect parse("{request} {"é".repeat(512)}r") fails :syntax
}

test "a RETRY with no delay is a FAIL" {
  reason = each("", " ", " 5  words ")
  expect parse("RETRY 2 1 0{reason}") == parse("FAIL 2 1{reason}")
}

test "a request's steps may have 8 MiB between them" {
  step = "\nADD a q 1 {"p".repeat(16_374)}"
  expect parse("GROUP 512{step.repeat(512)}") is :command(:group(_))
  expect parse("GROUP 513{step.repeat(512)}\nSEAL a") fails :too_long
}

test "batches nest 64 deep" {
  expect parse("STATUS a{"/a".repeat(63)}") is :query(_)
  expect parse("STATUS a{"/a".repeat(64)}") fails :syntax
}
