// Tests the requests about slots, the connections that carry them, and the whole server against
// its model.
import concurrency_check
import random
import tasks
import server/scenarios {
  checkpoint, close, send_sigterm, set_disk_fault, start, wait, write_bytes,
}
import ./model { Model, Step }
import ./scene { flags, restart_after_power_loss, send, with_server }

with scenarios

test "a promise shuts out lower ballots in its own slot, even after a power failure" {
  with_server(() => {
    expect send("ann", "PREPARE 5 0") == "PROMISED 5 0"

    restart_after_power_loss()
    expect send("bo", "PREPARE 4 0") == "REFUSED stale 5"
    expect send("bo", "PREPARE 4 1") == "PROMISED 4 1"
    expect send("bo", "PREPARE 5 0") == "PROMISED 5 0"
    expect send("bo", "PREPARE 6 0") == "PROMISED 6 0"
  })
}

test "a promise reports the latest vote, and a vote shuts out lower ballots" {
  with_server(() => {
    expect send("ann", "ACCEPT 1 0 red") == "ACCEPTED 1 0"
    expect send("ann", "ACCEPT 3 0 blue") == "ACCEPTED 3 0"
    expect send("ann", "ACCEPT 2 0 green") == "REFUSED stale 3"
    expect send("ann", "PREPARE 4 0") == "VOTE 0 3 blue\nPROMISED 4 0"
    expect send("ann", "ACCEPT 3 0 blue") == "REFUSED stale 4"
  })
}

test "a ballot may repeat its value, but not change it" {
  with_server(() => {
    expect send("ann", "ACCEPT 1 0 red") == "ACCEPTED 1 0"
    expect send("ann", "ACCEPT 1 0 red") == "ACCEPTED 1 0"
    expect send("ann", "ACCEPT 1 0 blue") == "REFUSED conflict"
  })
}

test "a standing promise covers every later slot, and reports their votes" {
  with_server(() => {
    for slot in [2, 3, 900] {
      expect send("ann", "ACCEPT 1 {slot} v{slot}") == "ACCEPTED 1 {slot}"
    }

    expect send("bo", "PREPARE-FROM 5 3") == "VOTE 3 1 v3\nVOTE 900 1 v900\nPROMISED-FROM 5 3"

    restart_after_power_loss()
    for slot in [3, 4, 900, 999_999_999_999_999_999] {
      expect send("cy", "ACCEPT 4 {slot} late") == "REFUSED stale 5"
      expect send("cy", "PREPARE 4 {slot}") == "REFUSED stale 5"
    }

    expect send("cy", "ACCEPT 4 2 early") == "ACCEPTED 4 2"
    expect send("di", "ACCEPT 5 4 new") == "ACCEPTED 5 4"
  })
}

test "a standing promise from a later slot leaves the earlier one in force" {
  with_server(() => {
    expect send("ann", "PREPARE-FROM 3 0") == "PROMISED-FROM 3 0"
    expect send("bo", "PREPARE-FROM 7 10") == "PROMISED-FROM 7 10"
    expect send("cy", "ACCEPT 2 9 x") == "REFUSED stale 3"
    expect send("cy", "ACCEPT 6 10 x") == "REFUSED stale 7"

    expect send("cy", "PREPARE-FROM 8 5") == "PROMISED-FROM 8 5"
    expect send("bo", "ACCEPT 7 10 x") == "REFUSED stale 8"
    expect send("ann", "ACCEPT 3 4 x") == "ACCEPTED 3 4"
  })
}

test "a standing promise is refused if any slot that it would cover has a higher one" {
  with_server(() => {
    expect send("ann", "PREPARE 9 50") == "PROMISED 9 50"
    expect send("bo", "PREPARE-FROM 8 50") == "REFUSED stale 9"
    expect send("bo", "PREPARE-FROM 8 51") == "PROMISED-FROM 8 51"
    expect send("cy", "PREPARE-FROM 7 0") == "REFUSED stale 9"
  })
}

test "a decision is final, and is reported beside the vote" {
  with_server(() => {
    expect send("ann", "ACCEPT 1 0 red") == "ACCEPTED 1 0"
    for _ in 0..2 { expect send("bo", "LEARN 0 blue") == "LEARNED 0" }
    expect send("ann", "LEARN 0 red") == "REFUSED decided"
    expect send("ann", "ACCEPT 9 0 red") == "REFUSED decided"
    expect send("cy", "PREPARE 3 0") == "VOTE 0 1 red\nDECIDED 0 blue\nPROMISED 3 0"
    expect send("cy", "ACCEPT 3 0 blue") == "ACCEPTED 3 0"
  })
}

test "a read lists the votes and decisions in its range, and includes both ends" {
  with_server(() => {
    for slot in [0, 1, 4] {
      expect send("ann", "LEARN {slot} v{slot}") == "LEARNED {slot}"
    }

    expect send("ann", "PREPARE 1 2") == "PROMISED 1 2"
    expect send("ann", "ACCEPT 1 3 v3") == "ACCEPTED 1 3"
    expect send("bo", "READ 1 3") == "DECIDED 1 v1\nVOTE 3 1 v3\nEND"
    expect send("bo", "READ 5 9") == "END"
  })
}

test "the holes are the undecided runs below the last decision, with or without votes" {
  with_server(() => {
    expect send("ann", "HOLES 0") == "UNDECIDED-FROM 0"
    for slot in [0, 4, 6, 7] { expect send("ann", "LEARN {slot} x") == "LEARNED {slot}" }
    for slot in [2, 9] {
      expect send("ann", "ACCEPT 1 {slot} x") == "ACCEPTED 1 {slot}"
    }

    expect send("bo", "HOLES 0") == "HOLE 1 3\nHOLE 5 5\nUNDECIDED-FROM 8"
    expect send("bo", "HOLES 3") == "HOLE 3 3\nHOLE 5 5\nUNDECIDED-FROM 8"
    expect send("bo", "HOLES 20") == "UNDECIDED-FROM 20"

    for slot in [5, 3, 2, 1] { expect send("ann", "LEARN {slot} x") == "LEARNED {slot}" }
    expect send("bo", "HOLES 0") == "UNDECIDED-FROM 8"
  })
}

test "a decision in the very last slot leaves one long hole" {
  with_server(() => {
    expect send("ann", "LEARN 999999999999999999 x") == "LEARNED 999999999999999999"
    expect send("ann", "HOLES 0") == "HOLE 0 999999999999999998\nUNDECIDED-FROM 1000000000000000000"
  })
}

test "every request about a trimmed slot is told so, even after a power failure" {
  with_server(() => {
    for slot in 0..3 { expect send("ann", "LEARN {slot} x") == "LEARNED {slot}" }
    expect send("ann", "TRIM 2") == "TRIMMED 2"
    expect send("ann", "TRIM 1") == "TRIMMED 1"

    restart_after_power_loss()
    for request in [
      "PREPARE 9 1", "PREPARE-FROM 9 1", "ACCEPT 9 1 x", "LEARN 1 x", "READ 1 5", "HOLES 1",
    ] {
      expect send("bo", request) == "REFUSED trimmed 2"
    }

    expect send("bo", "READ 2 5") == "DECIDED 2 x\nEND"
    expect send("bo", "STATUS") == "STATUS 2 3"
  })
}

test "a trim that would pass an undecided slot removes nothing" {
  with_server(() => {
    for slot in [0, 2] { expect send("ann", "LEARN {slot} x") == "LEARNED {slot}" }
    expect send("ann", "ACCEPT 1 1 x") == "ACCEPTED 1 1"
    expect send("ann", "TRIM 3") == "REFUSED undecided 1"
    expect send("ann", "STATUS") == "STATUS 0 1"
  })
}

test "when a trim races a promise, the slot is either reported or said to be trimmed" {
  with_server(() => {
    expect send("ann", "LEARN 0 x") == "LEARNED 0"
    (trim, promise) = simulate(only: [], () => {
      tasks.all(() => send("ann", "TRIM 1"), () => send("bo", "PREPARE-FROM 2 0"))
    })

    expect trim == "TRIMMED 1"
    expect promise is "DECIDED 0 x\nPROMISED-FROM 2 0" | "REFUSED trimmed 1"
  })
}

test "of two decisions that race, only one is kept" {
  with_server(() => {
    replies =
      simulate(only: [], () => tasks.map(["ann", "bo"], name => send(name, "LEARN 0 {name}")))
    expect replies.sorted() == ["LEARNED 0", "REFUSED decided"]
    winner = if replies[0] == "LEARNED 0" { "ann" } else { "bo" }
    expect send("cy", "READ 0 0") == "DECIDED 0 {winner}\nEND"
  })
}

test "a slow reader gets the votes as they were at its promise, and holds nobody up" {
  with_server(() => {
    value = "x".repeat(70_000)
    for slot in 0..4 {
      expect send("ann", "ACCEPT 1 {slot} {value}") == "ACCEPTED 1 {slot}"
    }

    expect write_bytes("bo", "PREPARE-FROM 2 0\n", 0s).bytes() == ""
    wait(1s)  // The server is now stuck partway through its reply.
    expect send("cy", "ACCEPT 3 3 newer") == "ACCEPTED 3 3"

    votes = List.filled_by(4, slot => "VOTE {slot} 1 {value}\n").join("")
    expect write_bytes("bo", "", 1s).bytes() == "{votes}PROMISED-FROM 2 0\n"
  })
}

test "a trim during a slow report leaves no gap in it" {
  with_server(() => {
    (request, last_line) = each(("READ 0 3", "END"), ("PREPARE-FROM 2 0", "PROMISED-FROM 2 0"))
    value = "x".repeat(70_000)
    for slot in 0..4 {
      expect send("ann", "LEARN {slot} {value}") == "LEARNED {slot}"
    }

    expect write_bytes("bo", "{request}\n", 0s).bytes() == ""
    wait(1s)  // The server is now stuck partway through its reply.
    expect send("cy", "TRIM 4") == "TRIMMED 4"

    decisions = List.filled_by(4, slot => "DECIDED {slot} {value}\n").join("")
    expect write_bytes("bo", "", 1s).bytes() == "{decisions}{last_line}\n"
  })
}

test "when a vote races a higher promise, it's either reported or refused" {
  with_server(() => {
    (prepare, promised) =
      each(("PREPARE 2 0", "PROMISED 2 0"), ("PREPARE-FROM 2 0", "PROMISED-FROM 2 0"))
    replies = simulate(only: [], () => {
      tasks.all(() => send("ann", "ACCEPT 1 0 red"), () => send("bo", prepare))
    })

    expect replies == ("ACCEPTED 1 0", "VOTE 0 1 red\n{promised}")
      or replies == ("REFUSED stale 2", promised)
  })
}

test "a repeated request isn't confirmed while the first is still on its way to the disk" {
  with_server(() => {
    set_disk_fault(:slow(2s))
    expect write_bytes("ann", "ACCEPT 1 0 red\n", 100ms).bytes() == ""
    expect write_bytes("bo", "ACCEPT 1 0 red\n", 1s).bytes() == ""

    wait(10s)
    expect write_bytes(each("ann", "bo"), "", 1s).bytes() == "ACCEPTED 1 0\n"
  })
}

// The second trim has nothing left to write, so it has to wait for the first one's sync.
test "a repeated trim isn't confirmed while the first is still on its way to the disk" {
  with_server(() => {
    expect send("ann", "LEARN 0 red") == "LEARNED 0"
    set_disk_fault(:slow(2s))
    expect write_bytes("ann", "TRIM 1\n", 100ms).bytes() == ""
    expect write_bytes("bo", "TRIM 1\n", 1s).bytes() == ""
    expect send("cy", "STATUS") == "STATUS 0 1"

    wait(10s)
    expect write_bytes(each("ann", "bo"), "", 1s).bytes() == "TRIMMED 1\n"
  })
}

test "a reply doesn't wait for the requests that were sent after it" {
  with_server(() => {
    (request, reply) = each(
      ("PREPARE 1 0", "PROMISED 1 0"),
      ("TRIM 5", "REFUSED undecided 0"),
      ("STATUS", "STATUS 0 0"),
    )
    set_disk_fault(:slow(1s))
    later = List.filled_by(10, slot => "ACCEPT 1 {slot} red\n").join("")
    expect write_bytes("ann", "{request}\n{later}", 5s).bytes().starts_with("{reply}\n")
    wait(1m)
  })
}

test "a promise whose sync fails isn't confirmed" {
  with_server(() => {
    set_disk_fault(:error)
    expect send("ann", "PREPARE 1 0") == "ERROR storage"
  })
}

test "a vote that can't be saved isn't confirmed or reported" {
  with_server(() => {
    set_disk_fault(:full)
    expect send("ann", "ACCEPT 1 0 red") == "ERROR full"

    set_disk_fault(:ok)
    expect send("ann", "PREPARE 2 0") == "PROMISED 2 0"
  })
}

test "on a full disk, a request that would be refused anyway is told why" {
  with_server(() => {
    for slot in 0..2 { expect send("ann", "LEARN {slot} red") == "LEARNED {slot}" }
    expect send("ann", "TRIM 1") == "TRIMMED 1"
    expect send("ann", "ACCEPT 5 2 red") == "ACCEPTED 5 2"

    set_disk_fault(:full)
    expect send("bo", "ACCEPT 6 2 blue") == "ERROR full"
    expect send("bo", "LEARN 0 red") == "REFUSED trimmed 1"
    expect send("bo", "ACCEPT 4 2 red") == "REFUSED stale 5"
    expect send("bo", "LEARN 1 blue") == "REFUSED decided"
    expect send("bo", "ACCEPT 5 2 blue") == "REFUSED conflict"
    expect send("bo", "TRIM 3") == "REFUSED undecided 2"
  })
}

// A crash could still take that decision back.
test "a refusal waits for the change that it rests on to reach the disk" {
  with_server(() => {
    set_disk_fault(:slow(2s))
    expect write_bytes("ann", "LEARN 0 red\n", 100ms).bytes() == ""
    expect write_bytes("bo", "LEARN 0 blue\n", 1s).bytes() == ""

    wait(10s)
    expect write_bytes("bo", "", 1s).bytes() == "REFUSED decided\n"
  })
}

// This runs many times, with a crash, a power loss, a full disk or a failed sync at each write.
test "whatever fails, a confirmed vote and a confirmed promise are kept" {
  with_server(() => {
    (vote, promise) = simulate(() => (send("ann", "ACCEPT 1 0 red"), send("bo", "PREPARE 5 1")))

    restart_after_power_loss()
    report = send("cy", "PREPARE 2 0")
    expect report == "VOTE 0 1 red\nPROMISED 2 0"
      or (report == "PROMISED 2 0" and vote != "ACCEPTED 1 0")

    late = send("cy", "ACCEPT 4 1 blue")
    expect late == "REFUSED stale 5" or (late == "ACCEPTED 4 1" and promise != "PROMISED 5 1")
  })
}

test "whatever fails, a confirmed standing promise is kept, and so is the one before it" {
  with_server(() => {
    expect send("ann", "PREPARE-FROM 3 8") == "PROMISED-FROM 3 8"
    promise = simulate(() => send("bo", "PREPARE-FROM 5 1"))

    restart_after_power_loss()
    late = send("cy", "ACCEPT 2 9 blue")
    expect late == "REFUSED stale 5"
      or (late == "REFUSED stale 3" and promise != "PROMISED-FROM 5 1")
  })
}

test "whatever fails during a trim, the slot isn't empty and the standing promise is kept" {
  with_server(() => {
    expect send("ann", "PREPARE-FROM 5 0") == "PROMISED-FROM 5 0"
    (learn, trim) = simulate(() => (send("ann", "LEARN 0 x"), send("bo", "TRIM 1")))

    restart_after_power_loss()
    match send("cy", "READ 0 0") {
      "REFUSED trimmed 1" => {}
      "DECIDED 0 x\nEND" => expect trim != "TRIMMED 1"
      report => expect report == "END" and learn != "LEARNED 0" and trim != "TRIMMED 1"
    }

    expect send("cy", "ACCEPT 4 1 y") == "REFUSED stale 5"
  })
}

test "a line may end in CR LF, and a number may have leading zeros" {
  with_server(() => {
    expect write_bytes("ann", "ACCEPT 007 01 x\r\n", 1s).bytes() == "ACCEPTED 7 1\n"
    expect write_bytes("ann", "READ 0 01\r\n", 1s).bytes() == "VOTE 1 7 x\nEND\n"
  })
}

test "a line that isn't a request closes the connection, and the lines after it aren't run" {
  with_server(() => {
    reply = write_bytes("stranger", "HELLO\nPREPARE 9 0\n", 1s)
    expect reply.bytes() == "ERROR syntax\n"
    expect reply.is_closed()
    expect send("ann", "PREPARE 1 0") == "PROMISED 1 0"
  })
}

test "a browser gets a syntax error too, and a request that it carries isn't run" {
  with_server(() => {
    opening: List<u8> = each(
      copy "GET / HTTP/1.1\r\n\r\n".bytes,
      copy "POST / HTTP/1.1\r\nHost: acceptor\r\n\r\n".bytes,
      copy "LEARN /0 HTTP/1.1\r\n\r\n".bytes,         // A page can choose its method.
      [0x16, 3, 1, 2, 0, 1, 0, 1, 0xfc, 3, 3, '\n'],  // the start of a TLS handshake
    )
    reply = write_bytes("browser", concat([opening, "PREPARE 9 0\n"]), 1s)
    expect reply.bytes() == "ERROR syntax\n" and reply.is_closed()
    expect send("ann", "PREPARE 1 0") == "PROMISED 1 0"
  })
}

test "a line is read whole on either side of the size at which it waits for memory" {
  with_server(() => {
    value = "x".repeat((16 << 10) - "LEARN 0 ".size + each(-1..=1))
    reply = write_bytes("ann", "LEARN 0 {value}\nREAD 0 0\n", 1s)
    expect reply.bytes() == "LEARNED 0\nDECIDED 0 {value}\nEND\n"
  })
}

test "a line that's too long is a syntax error, and half a line is never run" {
  with_server(() => {
    reply = write_bytes("ann", "ACCEPT 1 0 {"x".repeat(300_000)}\n", 1s)
    expect reply.bytes() == "ERROR syntax\n" and reply.is_closed()

    expect write_bytes("bo", "ACCEPT 1 0 gre", 1s).bytes() == ""
    close("bo")
    expect send("cy", "READ 0 0") == "END"
  })
}

test "a connection is closed after ten minutes of silence, and not before" {
  with_server(() => {
    expect send("ann", "STATUS") == "STATUS 0 0"
    expect not write_bytes("ann", "", 595s).is_closed()
    expect write_bytes("ann", "", 10s).is_closed()
  })
}

test "a request that takes over a minute to arrive is never run" {
  with_server(() => {
    for piece in ["ACCEPT ", "1 0 ", "gre"] {
      expect not write_bytes("ann", piece, 19s).is_closed()
    }

    reply = write_bytes("ann", "e", 10s)
    expect reply.bytes() == "" and reply.is_closed()
    expect send("bo", "READ 0 0") == "END"
  })
}

test "with DATA_THERE=1, an acceptor that has lost its data doesn't start afresh" {
  scenarios.run(main, autostart: false, settings: flags, () => {
    since = checkpoint()
    start(["DATA_THERE=1"])
    expect since.exit_codes() == [2]
  })
}

test "a shutdown doesn't wait for an idle client" {
  with_server(() => {
    expect send("ann", "PREPARE 1 0") == "PROMISED 1 0"
    since = checkpoint()
    send_sigterm()
    expect since.exit_codes() == [0]
    expect checkpoint().at - since.at < 1000
  })
}

test "the server agrees with a plain model, with a power failure after each run" (
  runs: List<List<Step>>,
) {
  set_time_limit(120s)
  with_server(() => {
    var plain = Model.new()
    for number, steps in runs {
      for step in steps {
        expect send("client-{number}", step.line()) == plain.reply(step)
      }

      restart_after_power_loss()
    }
  })
}

// A generated list is seldom long enough to decide some slots, trim them and then go on.
test "the server agrees with the model over a long run" (seed: u64) {
  set_time_limit(120s)
  has_snapshots = each(false, true)
  with_server(() => {
    var rng = random.new(seed), plain = Model.new()
    for _ in 0..80 {
      step = model.random_step(edit rng, has_snapshots)
      expect send("client", step.line()) == plain.reply(step)
    }
  })
}

test "requests that are sent without waiting are run and answered in order" (seed: u64) {
  set_time_limit(120s)
  has_snapshots = each(false, true)
  with_server(() => {
    var rng = random.new(seed), plain = Model.new()
    steps = List.filled_by(30, _ => model.random_step(edit rng, has_snapshots))
    expected = steps.map(step => "{plain.reply(step)}\n").join("")
    requests = steps.map(step => "{step.line()}\n").join("")
    expect write_bytes("client", requests, 10s).bytes() == expected
  })
}

test "the replies to clients that race are the model's, for some order of their requests" (
  seed: u64,
) {
  set_time_limit(120s)
  has_snapshots = each(false, true)
  with_server(() => {
    set_disk_fault(:slow(20ms))  // so that requests arrive while others are being synced
    var rng = random.new(seed)
    scripts =
      List.filled_by(3, _ => List.filled_by(10, _ => model.random_step(edit rng, has_snapshots)))
    pace = concurrency_check.Timing { gaps: [0s, 5ms, 30ms] }
    calls = tasks.map_index(3, client => scripts[client].map(step => {
      concurrency_check.call(step, pace, asked => send("client-{client}", asked.line()))
    }))

    violation = concurrency_check.find_violation(
      Model.new(),
      concurrency_check.merge(calls),
      (plain, call) => call.result == plain.reply(call.request),
    )
    expect violation is none
  })
}
