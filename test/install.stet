// Checks that a server that's full of small votes installs a snapshot that's larger than its
// memory, though it has to read every part.
import ./harness {
  expect_reply, fill_memory, max_value_size, start_server, stop_server, with_client,
}

fn main() {
  server = start_server("data", limit: "64M")
  _ = fill_memory(:votes, "v".repeat(1000), first: 1)
  value = "x".repeat(max_value_size)
  with_client(client => {
    for index in 0..800 {
      expect_reply(edit client, "PUT-PART 100000 big {index} {value}", [
        "STORED 100000 big {index}",
      ])
    }

    expect_reply(edit client, "INSTALL 100000 big 800", ["INSTALLED 100000 big 800"])
    expect_reply(edit client, "TRIM 100000", ["TRIMMED 100000"])
  })

  stop_server(server)
}
