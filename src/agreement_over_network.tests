// Rival proposers run Paxos against three real servers, each on a simulated machine of its own,
// while those are killed and lose power. A proposer knows only what the lines that it gets tell it.
import net
import random
import tasks
import server/listener
import server/scenarios { host, wait }
import ./main

with scenarios

const acceptors: [net.Host] = ["one", "two", "three"]
const proposer_count = 3
const slot_count = 5

// Returns the lines of a reply, or none unless it arrived whole.
fn exchange(acceptor: net.Host, request: Str) -> List<Text>? {
  socket = net.connect(acceptor, 7400) catch _ { return none }
  var connection = listener.wrap_outgoing(socket.id(), 1s), lines = List<Text>()
  connection.send("{request}\n") catch _ { return none }
  loop {
    line = connection.read_line(1000) catch _ { return none }
    lines.push(line.utf8_lossy())
    if not (line.starts_with("VOTE ") or line.starts_with("DECIDED ")) { return lines }
  }
}

fn number(word: Str) -> Int { word.to_int() else panic("{word} isn't a number") }

data Proposal { ballot: Int, slot: Int, value: Text, is_chosen: Bool = false }

type Proposer {
  member: Int,
  rng: random.Rng,
  lost_in_ten: Int,  // how many of its requests never arrive
  round: Int = 1,
  first_kept: Int = 0,
  proposals: List<Proposal> = [],
}

// Sends a request, late or not at all. If it's confirmed, returns the lines before the last.
fn Proposer.ask(edit self, acceptor: net.Host, request: Str, confirmation: Str) -> List<Text>? {
  wait(1ms * @rng.below(40))
  if @rng.below(10) < @lost_in_ten { return none }
  var lines = try exchange(acceptor, request)
  last_line = try lines.pop()
  if last_line == confirmation { return lines }

  match last_line.split(' ').list() {
    ["REFUSED", "stale", ballot] => @round = max(@round, number(ballot) / proposer_count + 1)
    ["REFUSED", "trimmed", slot] => @first_kept = max(@first_kept, number(slot))
    ["REFUSED", "undecided", _] => expect request.starts_with("TRIM ")
    // It's from a ballot that lost.
    ["REFUSED", "decided"] => expect request.starts_with("ACCEPT ")
    else => expect last_line == confirmation
  }

  none
}

// With promises from a majority, proposes each slot's latest vote, or else a value of its own.
fn Proposer.campaign(edit self, first: Int, is_standing: Bool) {
  ballot = @round * proposer_count + @member
  @round += 1
  suffix = "{if is_standing { "-FROM" } else { "" }} {ballot} {first}"
  var promises = 0, votes = List<Proposal>()
  for acceptor in acceptors {
    report = @ask(acceptor, "PREPARE{suffix}", "PROMISED{suffix}") else continue
    promises += 1
    for line in report {
      if line.split(' ').list() is ["VOTE", slot, earlier, value] {
        votes.push(Proposal { ballot: number(earlier), slot: number(slot), value })
      }
    }
  }

  if promises < 2 { return }
  for slot in first..(if is_standing { slot_count } else { first + 1 }) {
    latest = votes.filter(vote => vote.slot == slot).max_by(vote => vote.ballot)
    @propose(ballot, slot, latest?.value else "from-{ballot}")
  }
}

fn Proposer.propose(edit self, ballot: Int, slot: Int, value: Str) {
  var voters = 0
  for acceptor in acceptors {
    if @ask(acceptor, "ACCEPT {ballot} {slot} {value}", "ACCEPTED {ballot} {slot}") is not none {
      voters += 1
    }
  }

  @proposals.push(Proposal { ballot, slot, value, is_chosen: voters >= 2 })
  if voters >= 2 { @announce(slot, value) }
}

fn Proposer.announce(edit self, slot: Int, value: Str) {
  for acceptor in acceptors { _ = @ask(acceptor, "LEARN {slot} {value}", "LEARNED {slot}") }
}

// Runs one proposer for a few rounds, and returns all that it proposed.
fn compete(member: Int, seed: u64) -> List<Proposal> {
  var proposer = Proposer { member, rng: random.new(seed +% u64(member)), lost_in_ten: 2 }
  for _ in 0..8 {
    first = max(proposer.first_kept, proposer.rng.below(slot_count))
    proposer.campaign(first, is_standing: proposer.rng.below(2) == 0)
    end = proposer.rng.below(3)
    _ = proposer.ask(acceptors[proposer.rng.below(3)], "TRIM {end}", "TRIMMED {end}")
    wait(1ms * proposer.rng.below(500))
  }

  proposer.proposals
}

// Stops one acceptor after another. Their disks are slow, so that a stop can come during a sync.
fn restart_acceptors(seed: u64) {
  var rng = random.new(~seed)
  for turn in 0..9 {
    machine = host(acceptors[turn % 3])
    machine.set_disk_fault(:slow(20ms))
    wait(1ms * rng.below(800))
    if rng.below(3) == 0 { machine.kill() } else { machine.power_loss() }
    machine.set_disk_fault(:ok)
    machine.start()
  }
}

// Once the faults are over, a new leader settles every slot, and returns all that it proposed.
fn settle(earlier: [Proposal]) -> List<Proposal> {
  var leader = Proposer { member: 0, rng: random.new(0), lost_in_ten: 0, round: 1000 }
  for proposal in earlier {
    if proposal.is_chosen { leader.announce(proposal.slot, proposal.value) }
  }

  leader.campaign(leader.first_kept, is_standing: true)
  leader.proposals
}

test "rival proposers agree on every slot, though the acceptors crash and restart" (seed: u64) {
  set_time_limit(120s)
  scenarios.run(main.main, autostart: false, () => {
    for name in acceptors {
      host(name).start_service("--listen 0.0.0.0:7400 --data data")
    }

    host("proposers").run_function(() => {
      (by_member, _) = tasks.all(
        () => tasks.map_index(proposer_count, member => compete(member, seed)),
        () => restart_acceptors(seed),
      )

      contested: List<Proposal> = by_member.join([])
      proposals = contested + settle(contested)

      // Once a value is chosen, no higher ballot even proposes another.
      for chosen in proposals.filter(proposal => proposal.is_chosen) {
        for later in proposals {
          if later.slot == chosen.slot and later.ballot > chosen.ballot {
            expect later.value == chosen.value
          }
        }
      }

      // Acceptors that refused everything would have passed so far.
      for acceptor in acceptors {
        expect exchange(acceptor, "TRIM {slot_count}") == ["TRIMMED {slot_count}"]
      }
    })
  })
}
