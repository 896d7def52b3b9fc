// Says when memory is full. That comes early, to keep room for the requests that can free some.
import server/config
import ./paxos

// Enough for a vote and a decision, and for the copies that are made while they're saved.
const room_for_oldest_slot = 8 * paxos.max_value_size

// Enough for a part to pass through a full server, while a crowd of others wait their turn.
const room_for_parts = 8 * paxos.max_value_size

// Whether this many more bytes would fit before memory is full.
pub fn has_room_for(bytes: Int) -> Bool {
  config.has_memory_for_growth(bytes + room_for_oldest_slot + room_for_parts)
}

pub fn is_full() -> Bool { not has_room_for(0) }
