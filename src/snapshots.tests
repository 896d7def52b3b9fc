// Tests the requests about snapshots, on the whole server.
import codec
import random
import tasks
import server/scenarios {
  becomes_true, count_files_containing, read_file, read_file_bytes, remove_file, set_disk_fault,
  wait, write_bytes, write_file,
}
import ./paxos
import ./scene {
  expect_replies, restart_after_kill, restart_after_power_loss, send, send_after, with_server,
}

with scenarios

const far_slot = 1_000_000_000_000_000

// Where the server keeps a part, for the tests that damage one. The snapshot's name is in hex.
fn part_file(slot: Int, name: Str, index: Int) -> Text {
  "data/snapshot-{slot}-{codec.hex(name)}/{index}"
}

test "a part may be repeated but not changed, even after a power failure" {
  with_server(() => {
    expect send("ann", "PUT-PART 9 s 1 red") == "STORED 9 s 1"

    restart_after_power_loss()
    expect_replies([
      ("PUT-PART 9 s 1 blue", "REFUSED conflict"),
      ("PUT-PART 9 s 1 red", "STORED 9 s 1"),
      ("PUT-PART 9 s 0 blue", "STORED 9 s 0"),
      ("PUT-PART 8 s 1 blue", "STORED 8 s 1"),
    ])
  })
}

test "names that would be trouble in a path are kept apart" {
  with_server(() => {
    names: [Str] = ["s", "S", ".", "..", "/", "a/b", "../state.0", "s/../S", "-", "73", `\`]
    for _ in 0..2 {
      for number, name in names {
        expect send("ann", "PUT-PART 9 {name} 0 v{number}") == "STORED 9 {name} 0"
      }
    }
  })
}

test "a part for a trimmed slot is told so, before any conflict" {
  with_server(() => expect_replies([
    ("PUT-PART 0 s 0 red", "STORED 0 s 0"),
    ("LEARN 0 x", "LEARNED 0"),
    ("TRIM 1", "TRIMMED 1"),
    ("PUT-PART 0 s 0 blue", "REFUSED trimmed 1"),
    ("PUT-PART 1 s 0 blue", "STORED 1 s 0"),
  ]))
}

test "of two values that race for a part, only one is kept" {
  with_server(() => {
    replies = simulate(only: [], () => {
      tasks.map(["ann", "bo"], name => send(name, "PUT-PART 9 s 0 {name}"))
    })

    expect replies.sorted() == ["REFUSED conflict", "STORED 9 s 0"]
    winner = if replies[0] == "STORED 9 s 0" { "ann" } else { "bo" }
    expect send("cy", "PUT-PART 9 s 0 {winner}") == "STORED 9 s 0"
  })
}

test "a part that doesn't fit on the disk leaves no trace, and a refusal comes first" {
  with_server(() => {
    expect send("ann", "PUT-PART 9 s 0 red") == "STORED 9 s 0"
    set_disk_fault(:full)
    expect_replies([
      ("PUT-PART 9 s 1 red", "ERROR full"),
      ("PUT-PART 9 t 0 red", "ERROR full"),
      ("PUT-PART 9 s 0 blue", "REFUSED conflict"),
      ("PUT-PART 9 s 0 red", "STORED 9 s 0"),
    ])

    set_disk_fault(:ok)
    expect send("ann", "PUT-PART 9 s 1 blue") == "STORED 9 s 1"
  })
}

test "whatever fails, a part that's confirmed when it's sent again is kept" {
  with_server(() => {
    _ = simulate(() => send("ann", "PUT-PART 9 s 0 red"))
    expect send("bo", "PUT-PART 9 s 0 red") == "STORED 9 s 0"

    restart_after_power_loss()
    expect send("cy", "PUT-PART 9 s 0 blue") == "REFUSED conflict"
  })
}

test "an install needs just the parts that were saved, and is told the lowest that it lacks" {
  with_server(() => {
    expect send("ann", "INSTALL 9 s 1") == "REFUSED missing 0"
    for index in [0, 1, 3, 10] {
      expect send("ann", "PUT-PART 9 s {index} x") == "STORED 9 s {index}"
    }

    expect send("ann", "INSTALL 9 s 10") == "REFUSED conflict"
    expect send("ann", "INSTALL 9 s 4096") == "REFUSED missing 2"
    expect send("ann", "SNAPSHOT") == "NO-SNAPSHOT"
    for index in 0..11 {
      expect send("ann", "PUT-PART 9 s {index} x") == "STORED 9 s {index}"
    }

    expect send("ann", "INSTALL 9 s 12") == "REFUSED missing 11"
    expect send("ann", "INSTALL 9 s 11") == "INSTALLED 9 s 11"

    restart_after_power_loss()
    expect send("bo", "SNAPSHOT") == "SNAPSHOT 9 s 11"
  })
}

test "when a further part races an install, one of them is refused" {
  with_server(() => {
    expect send("ann", "PUT-PART 9 s 0 x") == "STORED 9 s 0"
    set_disk_fault(:slow(20ms))
    replies = simulate(
      only: [],
      () => tasks.all(
        () => send_after(each(0s, 10ms, 50ms), "ann", "INSTALL 9 s 1"),
        () => send_after(10ms, "bo", "PUT-PART 9 s 1 y"),
      ),
    )

    expect replies == ("INSTALLED 9 s 1", "REFUSED conflict")
      or replies == ("REFUSED conflict", "STORED 9 s 1")
  })
}

test "an install isn't confirmed or shown while it's on its way to the disk" {
  with_server(() => {
    expect send("ann", "PUT-PART 9 s 0 x") == "STORED 9 s 0"
    set_disk_fault(:slow(2s))
    expect write_bytes("ann", "INSTALL 9 s 1\n", 100ms).bytes() == ""
    expect write_bytes("bo", "INSTALL 9 s 1\n", 3s).bytes() == ""
    expect send("cy", "SNAPSHOT") == "NO-SNAPSHOT"

    wait(20s)
    expect write_bytes(each("ann", "bo"), "", 1s).bytes() == "INSTALLED 9 s 1\n"
  })
}

test "only the installed snapshot's parts can be read" {
  with_server(() => {
    largest = "x".repeat(262_144)
    expect send("ann", "PUT-PART 9 s 0 {largest}") == "STORED 9 s 0"
    expect_replies([
      ("PUT-PART 10 s 0 later", "STORED 10 s 0"),
      ("PUT-PART 9 t 0 rival", "STORED 9 t 0"),
      ("GET-PART 9 s 0", "REFUSED unknown"),
      ("INSTALL 9 s 1", "INSTALLED 9 s 1"),
      ("GET-PART 9 s 1", "REFUSED unknown"),
      ("GET-PART 9 t 0", "REFUSED unknown"),
      ("GET-PART 10 s 0", "REFUSED unknown"),
    ])

    expect send("bo", "GET-PART 9 s 0") == "PART 9 s 0 {largest}"
  })
}

test "an installed part that's damaged or lost is neither sent nor replaced" {
  with_server(() => {
    expect_replies([
      ("PUT-PART 9 s 0 red", "STORED 9 s 0"),
      ("PUT-PART 9 s 1 blue", "STORED 9 s 1"),
      ("INSTALL 9 s 2", "INSTALLED 9 s 2"),
    ])

    file = part_file(9, "s", 0)
    saved = read_file(file) else panic("the part has no file")
    other = read_file(part_file(9, "s", 1)) else panic("the part has no file")
    match each("flipped", "cut", "empty", "swapped", "lost") {
      "flipped" => write_file(file, saved.replace("red", "rod"))
      "cut" => write_file(file, saved.trim_suffix("d"))
      "empty" => write_file(file, "")
      "swapped" => write_file(file, other)
      else => remove_file(file)
    }

    expect_replies([
      ("PUT-PART 9 s 0 green", "ERROR storage"),
      ("GET-PART 9 s 0", "ERROR storage"),
      ("GET-PART 9 s 1", "PART 9 s 1 blue"),
      (
        "INSTALL 9 s 2",
        if read_file(file) is none { "REFUSED missing 0" } else { "INSTALLED 9 s 2" },
      ),
    ])
  })
}

test "a damaged snapshot doesn't replace a good one, and can be dropped and sent again" {
  with_server(() => {
    expect_replies([
      ("PUT-PART 5 a 0 x", "STORED 5 a 0"),
      ("INSTALL 5 a 1", "INSTALLED 5 a 1"),
      ("PUT-PART 9 b 0 y", "STORED 9 b 0"),
      ("PUT-PART 9 b 1 z", "STORED 9 b 1"),
    ])

    file = part_file(9, "b", 1)
    saved = read_file(file) else panic("the part has no file")
    write_file(file, each("", saved.replace("z", "y")))
    expect_replies([
      ("INSTALL 9 b 3", "REFUSED missing 2"),
      ("INSTALL 9 b 1", "REFUSED conflict"),
      ("INSTALL 9 b 2", "ERROR storage"),
      ("TRIM 9", "REFUSED uncovered 5"),
    ])

    wait(5s)  // long enough for a superseded snapshot to be discarded
    expect_replies([
      ("GET-PART 5 a 0", "PART 5 a 0 x"),
      ("DROP 9 b", "DROPPED 9 b"),
      ("PUT-PART 9 b 0 y", "STORED 9 b 0"),
      ("PUT-PART 9 b 1 z", "STORED 9 b 1"),
      ("INSTALL 9 b 2", "INSTALLED 9 b 2"),
    ])
  })
}

test "damage to any byte of any part stops an install" (seed: u64) {
  with_server(() => {
    var rng = random.new(seed)
    count = 1 + rng.below(4)
    for index in 0..count {
      expect send("ann", "PUT-PART 9 s {index} v{index}") == "STORED 9 s {index}"
    }

    file = part_file(9, "s", rng.below(count))
    var bytes = read_file_bytes(file) else panic("the part has no file")
    match rng.below(4) {
      0 => bytes.truncate(rng.below(bytes.size))
      1 => bytes.grow_by(if rng.below(2) == 0 { 1 } else { 300_000 }, 'x')
      else => bytes[rng.below(bytes.size)] ^= u8(1 + rng.below(255))
    }

    write_file(file, bytes)
    expect_replies([("INSTALL 9 s {count}", "ERROR storage"), ("SNAPSHOT", "NO-SNAPSHOT")])
  })
}

test "whatever fails as a snapshot arrives, the old one or the new is installed, and is whole" {
  with_server(() => {
    expect_replies([("PUT-PART 5 a 0 old", "STORED 5 a 0"), ("INSTALL 5 a 1", "INSTALLED 5 a 1")])
    expect send("ann", "PUT-PART 9 b 1 blue") == "STORED 9 b 1"
    (part, install) = simulate(() => {
      replies = (send("ann", "PUT-PART 9 b 0 red"), send("bo", "INSTALL 9 b 2"))
      wait(2s)
      replies
    })

    restart_after_power_loss()
    if send("cy", "SNAPSHOT") == "SNAPSHOT 5 a 1" {
      expect install != "INSTALLED 9 b 2"
      expect send("cy", "GET-PART 5 a 0") == "PART 5 a 0 old"
      if part != "STORED 9 b 0" { expect send("cy", "PUT-PART 9 b 0 red") == "STORED 9 b 0" }
      expect send("cy", "INSTALL 9 b 2") == "INSTALLED 9 b 2"
    }

    expect_replies([
      ("SNAPSHOT", "SNAPSHOT 9 b 2"),
      ("GET-PART 9 b 0", "PART 9 b 0 red"),
      ("GET-PART 9 b 1", "PART 9 b 1 blue"),
    ])
  })
}

test "a member that fell behind takes a snapshot, trims and rejoins" {
  with_server(() => {
    // A member that fell behind can't trim.
    expect_replies([
      ("PREPARE-FROM 5 0", "PROMISED-FROM 5 0"),
      ("ACCEPT 5 2 a", "ACCEPTED 5 2"),
      ("ACCEPT 7 101 c", "ACCEPTED 7 101"),
      ("LEARN 100 b", "LEARNED 100"),
      ("SNAPSHOT", "NO-SNAPSHOT"),
      ("TRIM 100", "REFUSED undecided 0"),
    ])

    // Two snapshots arrive for one slot, and an unfinished one counts for nothing.
    expect_replies([
      ("PUT-PART 100 s1 1 BB", "STORED 100 s1 1"),
      ("PUT-PART 100 s2 0 XX", "STORED 100 s2 0"),
      ("INSTALL 100 s1 2", "REFUSED missing 0"),
      ("PUT-PART 100 s1 1 CC", "REFUSED conflict"),
      ("GET-PART 100 s1 1", "REFUSED unknown"),
      ("TRIM 100", "REFUSED undecided 0"),
    ])

    // One of them is finished after a kill.
    restart_after_kill()
    expect_replies([
      ("PUT-PART 100 s1 0 AA", "STORED 100 s1 0"),
      ("INSTALL 100 s1 1", "REFUSED conflict"),
      ("INSTALL 100 s1 2", "INSTALLED 100 s1 2"),
      ("SNAPSHOT", "SNAPSHOT 100 s1 2"),
      ("GET-PART 100 s1 1", "PART 100 s1 1 BB"),
      ("GET-PART 100 s1 2", "REFUSED unknown"),
      ("STATUS", "STATUS 0 0"),
      ("HOLES 0", "HOLE 0 99\nUNDECIDED-FROM 101"),
    ])

    // Repeats succeed, and nothing alters the installed snapshot.
    expect_replies([
      ("INSTALL 100 s1 2", "INSTALLED 100 s1 2"),
      ("PUT-PART 100 s1 0 AA", "STORED 100 s1 0"),
      ("PUT-PART 100 s1 2 DD", "REFUSED conflict"),
      ("INSTALL 100 s1 3", "REFUSED conflict"),
      ("INSTALL 100 s2 1", "REFUSED superseded 100"),
      ("PUT-PART 99 s3 0 Q", "REFUSED superseded 100"),
    ])

    // The member trims, and rejoins.
    expect_replies([
      ("TRIM 100", "TRIMMED 100"),
      ("STATUS", "STATUS 100 101"),
      ("PREPARE 9 2", "REFUSED trimmed 100"),
      ("ACCEPT 4 500 x", "REFUSED stale 5"),
      ("READ 100 101", "DECIDED 100 b\nVOTE 101 7 c\nEND"),
      ("TRIM 101", "REFUSED uncovered 100"),
      ("PUT-PART 99 s3 0 Q", "REFUSED trimmed 100"),
    ])

    // A snapshot far ahead replaces it.
    expect_replies([
      ("PUT-PART {far_slot} s4 0 ZZ", "STORED {far_slot} s4 0"),
      ("INSTALL {far_slot} s4 1", "INSTALLED {far_slot} s4 1"),
      ("GET-PART 100 s1 0", "REFUSED unknown"),
      ("TRIM {far_slot}", "TRIMMED {far_slot}"),
    ])

    restart_after_kill()
    expect_replies([
      ("STATUS", "STATUS {far_slot} {far_slot}"),
      ("SNAPSHOT", "SNAPSHOT {far_slot} s4 1"),
      ("ACCEPT 4 {far_slot} x", "REFUSED stale 5"),
    ])
  })
}

test "the log can be trimmed up to its very last slot, which can then be decided" {
  last = 999_999_999_999_999_999
  with_server(() => {
    expect_replies([
      ("PUT-PART {last} s 0 x", "STORED {last} s 0"),
      ("INSTALL {last} s 1", "INSTALLED {last} s 1"),
      ("TRIM {last}", "TRIMMED {last}"),
      ("LEARN {last} z", "LEARNED {last}"),
    ])

    restart_after_kill()
    expect_replies([
      ("STATUS", "STATUS {last} {last + 1}"),
      ("HOLES {last}", "UNDECIDED-FROM {last + 1}"),
      ("PREPARE-FROM 1 {last}", "DECIDED {last} z\nPROMISED-FROM 1 {last}"),
    ])
  })
}

test "when a trim races an install for an earlier slot, one of them is refused" {
  with_server(() => {
    expect_replies([("LEARN 0 x", "LEARNED 0"), ("PUT-PART 0 s 0 x", "STORED 0 s 0")])
    replies = simulate(only: [], () => {
      tasks.all(() => send("ann", "TRIM 1"), () => send("bo", "INSTALL 0 s 1"))
    })

    expect replies == ("TRIMMED 1", "REFUSED trimmed 1")
      or replies == ("REFUSED uncovered 0", "INSTALLED 0 s 1")
  })
}

test "whatever fails, an install discards the snapshots that it supersedes, and no others" {
  set_time_limit(120s)
  with_server(() => {
    expect_replies([
      ("PUT-PART 5 old 0 in-old", "STORED 5 old 0"),
      ("INSTALL 5 old 1", "INSTALLED 5 old 1"),
      ("PUT-PART 9 a/b-c 3 in-earlier", "STORED 9 a/b-c 3"),
      ("PUT-PART 10 rival 0 in-rival", "STORED 10 rival 0"),
      ("PUT-PART 10 new 0 in-new", "STORED 10 new 0"),
      ("PUT-PART 11 later 0 in-later", "STORED 11 later 0"),
    ])

    superseded: [Str] = ["in-old", "in-earlier", "in-rival"]
    wait(5s)
    expect superseded.all(value => count_files_containing(value) == 1)
    expect send("ann", "INSTALL 10 new 1") == "INSTALLED 10 new 1"
    simulate(() => wait(2s))

    wait(2m)
    expect superseded.all(value => count_files_containing(value) == 0)
    expect_replies([
      ("GET-PART 10 new 0", "PART 10 new 0 in-new"),
      ("PUT-PART 10 rival 0 other", "REFUSED superseded 10"),
      ("INSTALL 11 later 1", "INSTALLED 11 later 1"),
      ("GET-PART 11 later 0", "PART 11 later 0 in-later"),
    ])
  })
}

test "an install that can't be saved discards nothing, and a refusal comes before a full disk" {
  with_server(() => {
    expect_replies([
      ("PUT-PART 5 old 0 red", "STORED 5 old 0"),
      ("INSTALL 5 old 1", "INSTALLED 5 old 1"),
      ("PUT-PART 9 new 0 blue", "STORED 9 new 0"),
    ])

    set_disk_fault(:full)
    expect send("ann", "INSTALL 9 new 1") == "ERROR full"
    wait(5s)
    expect_replies([
      ("GET-PART 5 old 0", "PART 5 old 0 red"),
      ("INSTALL 9 new 2", "REFUSED missing 1"),
      ("PUT-PART 4 new 0 x", "REFUSED superseded 5"),
      ("TRIM 9", "REFUSED uncovered 5"),
      ("INSTALL 5 old 1", "INSTALLED 5 old 1"),  // These have nothing to write.
      ("TRIM 0", "TRIMMED 0"),
    ])

    set_disk_fault(:ok)
    wait(5s)
    expect send("ann", "INSTALL 9 new 1") == "INSTALLED 9 new 1"
  })
}

test "a sender drops a snapshot that it sent by mistake, and sends it again" {
  kept = 2 * far_slot        // the installed snapshot's slot, and the first that's kept
  mistaken = 3 * far_slot    // the slot of the snapshot that's dropped
  lookalike = 10 * mistaken  // another's slot, which begins with the same digits
  with_server(() => {
    expect_replies([
      ("PREPARE-FROM 5 0", "PROMISED-FROM 5 0"),
      ("PUT-PART 100 s2 0 XX", "STORED 100 s2 0"),
      ("PUT-PART {kept} big 0 x", "STORED {kept} big 0"),
      ("INSTALL {kept} big 1", "INSTALLED {kept} big 1"),
      ("TRIM {kept}", "TRIMMED {kept}"),
      ("ACCEPT 5 {kept + 1} y", "ACCEPTED 5 {kept + 1}"),
    ])

    // A drop removes just its own parts.
    expect_replies([
      ("PUT-PART {mistaken} a 0 BAD", "STORED {mistaken} a 0"),
      ("PUT-PART {mistaken} a 2 CC", "STORED {mistaken} a 2"),
      ("PUT-PART {mistaken} ab 0 XX", "STORED {mistaken} ab 0"),
      ("PUT-PART {lookalike} a 0 YY", "STORED {lookalike} a 0"),
      ("PUT-PART {mistaken} a 0 AA", "REFUSED conflict"),
      ("DROP {mistaken} a", "DROPPED {mistaken} a"),
      ("INSTALL {mistaken} a 1", "REFUSED missing 0"),
      ("PUT-PART {mistaken} ab 0 ZZ", "REFUSED conflict"),
      ("PUT-PART {lookalike} a 0 ZZ", "REFUSED conflict"),
    ])

    // There's nothing to drop.
    expect_replies([
      ("DROP {mistaken} a", "DROPPED {mistaken} a"),
      ("DROP {paxos.max_slot} never", "DROPPED {paxos.max_slot} never"),
      ("DROP 100 s2", "DROPPED 100 s2"),
    ])

    // A drop outlasts a kill, and so do the votes and promises.
    expect_replies([("DROP {lookalike} a", "DROPPED {lookalike} a")])
    restart_after_kill()
    expect_replies([
      ("INSTALL {lookalike} a 1", "REFUSED missing 0"),
      ("READ {kept} {kept + 1}", "VOTE {kept + 1} 5 y\nEND"),
      ("ACCEPT 4 {mistaken} x", "REFUSED stale 5"),
    ])

    // A dropped slot and name are used again.
    expect_replies([("PUT-PART {mistaken} a 0 AA", "STORED {mistaken} a 0")])
    restart_after_kill()
    expect_replies([
      ("INSTALL {mistaken} a 1", "INSTALLED {mistaken} a 1"),
      ("GET-PART {mistaken} a 0", "PART {mistaken} a 0 AA"),
      ("STATUS", "STATUS {kept} {kept}"),
    ])
  })
}

test "the installed snapshot can't be dropped, and is told so even on a full disk" {
  with_server(() => {
    expect_replies([("PUT-PART 9 s 0 red", "STORED 9 s 0"), ("INSTALL 9 s 1", "INSTALLED 9 s 1")])
    set_disk_fault(each(:ok, :full), optional: true)
    expect_replies([
      ("DROP 9 s", "REFUSED conflict"),
      ("SNAPSHOT", "SNAPSHOT 9 s 1"),
      ("GET-PART 9 s 0", "PART 9 s 0 red"),
    ])
  })
}

test "a snapshot that's trimmed or superseded can be dropped, and its disk space is freed" {
  with_server(() => {
    expect_replies([
      ("PUT-PART 0 s 0 wasted", "STORED 0 s 0"),
      ("PUT-PART 0 t 0 x", "STORED 0 t 0"),
      ("LEARN 0 x", "LEARNED 0"),
      each(("TRIM 1", "TRIMMED 1"), ("INSTALL 0 t 1", "INSTALLED 0 t 1")),
      ("DROP 0 s", "DROPPED 0 s"),
    ])

    expect becomes_true(2s, () => count_files_containing("wasted") == 0)
  })
}

test "a damaged part can be dropped and sent again" {
  with_server(() => {
    expect send("ann", "PUT-PART 9 s 0 red") == "STORED 9 s 0"
    write_file(part_file(9, "s", 0), "damaged")
    expect_replies([
      ("PUT-PART 9 s 0 red", "ERROR storage"),
      ("DROP 9 s", "DROPPED 9 s"),
      ("PUT-PART 9 s 0 red", "STORED 9 s 0"),
    ])
  })
}

test "a drop whose sync fails isn't confirmed" {
  with_server(() => {
    expect send("ann", "PUT-PART 9 s 0 red") == "STORED 9 s 0"
    set_disk_fault(:error)
    for _ in 0..2 { expect send("ann", "DROP 9 s") == "ERROR storage" }

    set_disk_fault(:ok)
    expect_replies([("PUT-PART 9 t 0 red", "STORED 9 t 0"), ("DROP 9 t", "DROPPED 9 t")])
  })
}

test "a part whose sync fails isn't confirmed, and can be sent again" {
  with_server(() => {
    set_disk_fault(:error)
    expect send("ann", "PUT-PART 9 s 0 red") == "ERROR storage"

    set_disk_fault(:ok)
    expect_replies([("PUT-PART 9 s 0 red", "STORED 9 s 0"), ("DROP 9 s", "DROPPED 9 s")])
  })
}

fn send_three_wrong_parts() {
  for index in 0..3 {
    expect_replies([("PUT-PART 9 s {index} wrong", "STORED 9 s {index}")])
  }
}

test "whatever fails, a drop removes all of its parts and frees their space, or removes none" {
  set_time_limit(120s)
  with_server(() => {
    send_three_wrong_parts()
    expect send("ann", "PUT-PART 9 t 0 other") == "STORED 9 t 0"
    reply = simulate(() => send("ann", "DROP 9 s"))

    restart_after_power_loss()
    wait(1s)
    left = (send("bo", "INSTALL 9 s 4"), count_files_containing("wrong"))
    expect left == ("REFUSED missing 0", 0)
      or (left == ("REFUSED missing 3", 3) and reply != "DROPPED 9 s")
    expect_replies([("INSTALL 9 t 1", "INSTALLED 9 t 1"), ("GET-PART 9 t 0", "PART 9 t 0 other")])
  })
}

test "whatever fails, a drop that's confirmed when it's sent again is kept, and spares later parts" {
  set_time_limit(120s)
  is_reused = each(false, true)
  with_server(() => {
    send_three_wrong_parts()
    _ = simulate(() => send("ann", "DROP 9 s"))
    expect send("bo", "DROP 9 s") == "DROPPED 9 s"
    expect count_files_containing("wrong") == 0
    if is_reused { expect send("bo", "PUT-PART 9 s 0 right") == "STORED 9 s 0" }

    restart_after_power_loss()
    wait(2s)
    expect send("cy", "INSTALL 9 s 1")
      == if is_reused { "INSTALLED 9 s 1" } else { "REFUSED missing 0" }
  })
}

test "when a drop races an install, one of them is refused" {
  with_server(() => {
    expect send("ann", "PUT-PART 9 s 0 x") == "STORED 9 s 0"
    set_disk_fault(:slow(20ms))
    replies = simulate(
      only: [],
      () => tasks.all(
        () => send_after(each(0s, 10ms, 20ms), "ann", "INSTALL 9 s 1"),
        () => send_after(10ms, "bo", "DROP 9 s"),
      ),
    )

    outcome = (replies.0, replies.1, send("cy", "GET-PART 9 s 0"))
    expect outcome == ("INSTALLED 9 s 1", "REFUSED conflict", "PART 9 s 0 x")
      or outcome == ("REFUSED missing 0", "DROPPED 9 s", "REFUSED unknown")
  })
}

// An install that wasn't confirmed may still turn out to have been saved.
test "whatever fails in an install, a drop that follows it leaves no snapshot without its parts" {
  set_time_limit(120s)
  with_server(() => {
    expect send("ann", "PUT-PART 9 s 0 x") == "STORED 9 s 0"
    (install, drop) = simulate(() => (send("ann", "INSTALL 9 s 1"), send("bo", "DROP 9 s")))

    if each(false, true) { restart_after_kill() } else { restart_after_power_loss() }
    match send("cy", "GET-PART 9 s 0") {
      "PART 9 s 0 x" => expect drop != "DROPPED 9 s"
      reply => expect reply == "REFUSED unknown" and install != "INSTALLED 9 s 1"
    }
  })
}

// Or it may turn out not to have been, and then it supersedes nothing.
test "whatever fails in an install, a confirmed drop of its rival is kept" {
  set_time_limit(120s)
  with_server(() => {
    expect_replies([("PUT-PART 9 s 0 x", "STORED 9 s 0"), ("PUT-PART 9 t 0 y", "STORED 9 t 0")])
    (_, drop) = simulate(() => (send("ann", "INSTALL 9 s 1"), send("bo", "DROP 9 t")))

    restart_after_power_loss()
    reply = send("cy", "INSTALL 9 t 1")
    expect reply is "REFUSED superseded 9" | "REFUSED missing 0"
      or (reply == "INSTALLED 9 t 1" and drop != "DROPPED 9 t")
  })
}
