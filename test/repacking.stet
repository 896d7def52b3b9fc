// Checks that a trim makes room without a restart, when the slots that are kept arrived among those
// that are trimmed.
import random
import tasks
import server/listener
import ./harness {
  expect_lines, expect_reply, expect_soon, fits, kill_server, max_value_size, start_server,
  stop_server, with_client,
}

const first_vote = 1_000_000

// A member that learns old slots while it votes in new ones.
type Member { learned: Int = 0, vote_sizes: List<Int> = [] }

fn Member.learn(edit self, edit client: listener.Connection, size: Int) -> Bool {
  if not fits(edit client, "LEARN {@learned} {"v".repeat(size)}", "LEARNED {@learned}") {
    return false
  }

  @learned += 1
  true
}

fn Member.vote(edit self, edit client: listener.Connection, ballot: Int, size: Int) -> Bool {
  at = "{ballot} {first_vote + @vote_sizes.size}"
  if not fits(edit client, "ACCEPT {at} {"v".repeat(size)}", "ACCEPTED {at}") { return false }
  @vote_sizes.push(size)
  true
}

fn Member.fill(edit self, edit client: listener.Connection, size: Int, learns_per_vote: Int) {
  loop {
    for _ in 0..learns_per_vote {
      if not @learn(edit client, size) { return }
    }

    if not @vote(edit client, 5, size) { return }
  }
}

fn Member.trim(self, edit client: listener.Connection) {
  expect_reply(edit client, "TRIM {@learned}", ["TRIMMED {@learned}"])
}

fn Member.expect_room_soon(edit self, edit client: listener.Connection) {
  retry_while_full(() => @vote(edit client, 5, 1))
}

fn retry_while_full(attempt: fn() -> Bool fails listener.EndReason) {
  expect_soon("room after a trim", attempt)
}

fn Member.expect_votes(self, edit client: listener.Connection) {
  for number, size in @vote_sizes {
    expect_lines(edit client, ["VOTE {first_vote + number} 5 {"v".repeat(size)}"])
  }
}

fn check_a_member_that_caught_up_has_room() {
  server = start_server("caught-up", limit: "64M")
  var member = Member {}
  with_client(client => {
    for size in [1100, 4000] {
      member.fill(edit client, size, learns_per_vote: 7)
      member.trim(edit client)
    }

    member.expect_room_soon(edit client)
    client.send("PREPARE-FROM 6 {first_vote}\n")
    member.expect_votes(edit client)
    expect_lines(edit client, ["PROMISED-FROM 6 {first_vote}"])
    for count in 0..5000 {
      if not member.vote(edit client, 6, 4000) { panic("only {count} more values fit") }
    }
  })

  stop_server(server)
}

// Votes for the largest values until there's no room, and returns how many bytes that took.
fn Member.use_up_room(edit self, edit client: listener.Connection) -> Int {
  var bytes = 0
  while @vote(edit client, 5, max_value_size) { bytes += max_value_size }
  bytes
}

// A restart packs the rows as well as they can be. So whatever sizes were mixed, and however, it
// should find little room that the trims didn't, and every vote.
fn check_a_restart_makes_little_more_room(seed: u64) {
  var rng = random.new(seed), member = Member {}
  trimmed = start_server("mixed-{seed}", limit: "64M")
  with_client(client => {
    for _ in 0..2 {
      size = (1000 + rng.below(1000)) << rng.below(5)
      member.fill(edit client, size, learns_per_vote: 2 + rng.below(12))
      member.trim(edit client)
    }

    member.expect_room_soon(edit client)
    _ = member.use_up_room(edit client)
  })

  stop_server(trimmed)

  server = start_server("mixed-{seed}", limit: "64M")
  with_client(client => {
    room = member.use_up_room(edit client)
    if room > 6 << 20 {
      panic("with seed {seed}, a restart made room for {room >> 20} MB more")
    }

    client.send("READ {first_vote} {2 * first_vote}\n")
    member.expect_votes(edit client)
    expect_lines(edit client, ["END"])
  })

  stop_server(server)
}

// The report holds on to the rows until it has been read. Then others change the kept slots while
// those are being repacked, and none of that may be lost.
fn check_a_trim_makes_room_once_a_slow_report_ends() {
  killed = start_server("report", limit: "64M")
  var member = Member {}
  size = 6000
  with_client(reader => with_client(client => {
    member.fill(edit client, size, learns_per_vote: 3)
    reader.send("READ 0 {2 * first_vote}\n")
    expect_lines(edit reader, ["DECIDED 0 {"v".repeat(size)}"])
    member.trim(edit client)
    _ = tasks.sleep(1s)
    largest = "v".repeat(max_value_size)
    expect_reply(edit client, "LEARN {member.learned} {largest}", ["LEARNED {member.learned}"])

    for slot in 1..member.learned {
      expect_lines(edit reader, ["DECIDED {slot} {"v".repeat(size)}"])
    }

    member.expect_votes(edit reader)
    expect_lines(edit reader, ["END"])
  }))

  count = member.vote_sizes.size
  _ = tasks.map_index(8, number => with_client(client => {
    for slot in first_vote + number..first_vote + count by 8 {
      retry_while_full(() => fits(edit client, "LEARN {slot} d", "LEARNED {slot}"))
    }
  }))

  with_client(client => {
    for slot in 2 * first_vote..2 * first_vote + 80 {
      retry_while_full(
        () => fits(edit client, "LEARN {slot} {"v".repeat(max_value_size)}", "LEARNED {slot}")
      )
    }
  })

  kill_server(killed)

  server = start_server("report", limit: "64M")
  with_client(client => {
    client.send("READ {first_vote} {first_vote + count}\n")
    for slot in first_vote..first_vote + count {
      expect_lines(edit client, ["VOTE {slot} 5 {"v".repeat(size)}", "DECIDED {slot} d"])
    }

    expect_lines(edit client, ["END"])
  })

  stop_server(server)
}

fn main() {
  check_a_trim_makes_room_once_a_slow_report_ends()
  for seed in 0..4 { check_a_restart_makes_little_more_room(u64(seed)) }
  check_a_member_that_caught_up_has_room()
}
