test "a checkpoint reads back as it was written" (checkpoint: Checkpoint) {
  expect Checkpoint.decode(checkpoint.encode()) == checkpoint
}

test "other bytes aren't a checkpoint, even with the right checksum" (body: List<u8>) {
  expect Checkpoint.decode(body) is none
  expect Checkpoint.decode(body + crc.crc32(0, body).be_bytes()) is none
}
