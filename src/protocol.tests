test "a ballot comes before its slot" {
  expect parse("PREPARE 7 0") == :prepare(7, 0)
  expect parse("PREPARE 9223372036854775807 999999999999999999")
    == :prepare(Int.max_value(), paxos.max_slot)
}

test "a number that's out of range or malformed is no request" {
  number = each("-1", "+1", "1.5", "x", "", "9223372036854775808", "18446744073709551617")
  expect parse("PREPARE {number} 0") is none
  expect parse("PREPARE 0 {number}") is none
  expect parse("PREPARE 0 1000000000000000000") is none
}

test "a request has just its own words" {
  expect parse(each("", "PREPARE", "PREPARE 1", "PREPARE 1 2 3", "PREPARE  1 2", "prepare 1 2"))
    is none
}

test "a value is one word of printable ASCII, up to 256 KiB long" {
  expect parse("ACCEPT 7 0 x=1") == :accept(7, 0, "x=1")
  expect parse("ACCEPT 7 0 {each("", "a b", "a\tb", "a\r", "é")}") is none

  largest = "x".repeat(262_144)
  longest_line = "ACCEPT {Int.max_value()} {paxos.max_slot} {largest}"
  expect parse(longest_line) is not none and longest_line.size <= max_line_size
  expect parse("ACCEPT 7 0 {largest}x") is none
}

test "a range can't end before it starts" {
  expect parse("READ 3 3") == :read(3, 3)
  expect parse("READ 3 2") is none
}

test "a part has a name of up to 64 characters, and an index below 4,096" {
  expect parse("PUT-PART 7 s 0 x") == :put_part(SnapshotId { slot: 7, name: "s" }, 0, "x")
  longest_line = "PUT-PART {paxos.max_slot} {"n".repeat(64)} 4095 {"x".repeat(262_144)}"
  expect parse(longest_line) is not none and longest_line.size <= max_line_size

  expect parse("{longest_line}x") is none
  expect parse("PUT-PART 7 {each("", "é", "a\tb", "n".repeat(65))} 0 x") is none
  expect parse("PUT-PART 7 s {each("-1", "4096", "x")} x") is none
  expect parse("GET-PART 7 s {each("-1", "4096", "0 x")}") is none
  expect parse("PUT-PART 1000000000000000000 s 0 x") is none
}

test "a snapshot has from 1 to 4,096 parts" {
  count: PartCount = each(1, 4096)
  expect parse("INSTALL 7 s {count}")
    == :install(Snapshot { id: SnapshotId { slot: 7, name: "s" }, count })
  expect parse("INSTALL 7 s {each("0", "4097", "-1", "", "1 1")}") is none
}

test "a drop has just a slot and a name" {
  name: Name = "n".repeat(64)
  expect parse("DROP 999999999999999999 {name}") == :drop(SnapshotId { slot: paxos.max_slot, name })
  expect parse(
    "DROP {each("5", "5 ", "5 a 0", "-1 a", "1000000000000000000 a", "5 {name}n", "5 é")}"
  ) is none
}
