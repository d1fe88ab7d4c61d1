// What a restart has to remember, and the bytes that the tool stores it as.

must only panic explicitly

import bytes { Bytes }
import crc
import ./change_log { Position }
import ./copier { Progress }
import ./handover { FreezeId, Phase }

// It holds no times, since the next run has a new clock.
pub data Checkpoint {
  name: Text,
  applied: Position,
  last_change: Position,
  progress: Progress,
  phase: Phase,
  freeze: FreezeId,
}

Checkpoint is Bytes

const checksum_size = 4

// The checksum shows a byte that's altered. The body gives its own length, which shows one that's
// missing or added.
pub fn Checkpoint.encode(self) -> List<u8> {
  claim identical(Checkpoint.decode(result), self)

  with_checksum(bytes.encode(self))
}

// Returns none if the bytes are damaged.
pub fn Checkpoint.decode(stored: [u8]) -> Checkpoint? {
  bytes.try_decode<Checkpoint>(try without_checksum(stored))
}

fn with_checksum(body: [u8]) -> List<u8> {
  claim without_checksum(result) == body

  body + crc.crc32(0, body).be_bytes()
}

fn without_checksum(stored: [u8]) -> [u8]? {
  body = stored[..try Size.of(stored.size - checksum_size)]
  if stored.be32(body.size) == crc.crc32(0, body) { body } else { none }
}
