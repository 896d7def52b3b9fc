// Rival proposers run Paxos by calling three States directly, and no slot may get two values. Their
// requests are lost, repeated and reordered. With no server or disk, this can try many more orders
// than agreement_over_network.tests.
import random
import ./paxos { Ballot, Entry, Slot, Value, Vote }
import ./state { State }

const slot_count = 4

data Proposal { ballot: Ballot, slot: Slot, value: Value, voters: Set<Int> = Set() }

type Cluster {
  acceptors: List<State> = [State.new(), State.new(), State.new()],
  proposals: List<Proposal> = [],
  chosen: Map<Slot, Value> = Map(),
}

// Asks for a promise, and returns what it reports about each slot that it covers.
fn ask(edit acceptor: State, ballot: Ballot, first: Slot, is_standing: Bool) -> List<Entry> {
  if not is_standing { return [acceptor.prepare(ballot, first)] }
  loop {
    if acceptor.prepare_from(ballot, first, max_rows: 1) is :done(entries) {
      return List.filled_by(slot_count - first, offset => entries.get(first + offset) else Entry {})
    }

    acceptor.free_outdated_promises(max_rows: 1)
  }
}

// With promises from a majority, proposes each slot's latest vote, or else a value of its own.
fn Cluster.campaign(edit self, ballot: Ballot, first: Slot, is_standing: Bool, absent: Int) {
  one = ask(edit @acceptors[(absent + 1) % 3], ballot, first, is_standing) catch _ { return }
  other = ask(edit @acceptors[(absent + 2) % 3], ballot, first, is_standing) catch _ { return }
  for offset in 0..one.size {
    votes: List<Vote> = [one[offset], other[offset]].filter_map(entry => entry.vote)
    value: Value = votes.max_by(vote => vote.ballot)?.value else "from-{ballot}"
    @proposals.push(Proposal { ballot, slot: first + offset, value })
  }
}

fn Cluster.deliver(edit self, index: Int, to: Int) {
  edit proposal = @proposals[index]
  @acceptors[to].accept(proposal.ballot, proposal.slot, proposal.value) catch _ { return }
  proposal.voters.add(to)
  if proposal.voters.size >= 2 {
    expect @chosen.get_or_insert(proposal.slot, proposal.value) == proposal.value
  }
}

test "rival proposers never get two values chosen for a slot" (seed: u64) {
  var rng = random.new(seed), cluster = Cluster {}
  for turn in 0..200 {
    acceptor = rng.below(3)
    slot: Slot = rng.below(slot_count)
    match rng.below(10) {
      // No ballot is used twice. They tend to rise, but a proposer may be a few rounds behind.
      0..=2 =>
        cluster.campaign((turn + rng.below(20)) * 200 + turn, slot, rng.below(2) == 0, acceptor)
      3 => if cluster.chosen.get(slot) is some(value) {
        cluster.acceptors[acceptor].learn(slot, value) catch refusal {
          expect refusal is :trimmed(_)
        }
      }
      4 => _ = cluster.acceptors[acceptor].trim_toward(slot, max_rows: 2) catch :undecided(_) {
        continue
      }
      else => if not cluster.proposals.is_empty() {
        age = rng.below(min(cluster.proposals.size, 8))
        cluster.deliver(cluster.proposals.size - 1 - age, acceptor)
      }
    }
  }

  expect not cluster.chosen.is_empty()
}
