test "blocks read back as they were written" with Card = MemoryCard.new(4) {
  expect Card.block_count() == 4
  Card.write(2, [u8(7); 1024])

  var bytes = [u8(1); 1536]
  Card.read(1, edit bytes)
  expect bytes[..512].all(byte => byte == 0) and bytes[512..].all(byte => byte == 7)
}

test "a transfer has to be whole blocks on the card" with Card = MemoryCard.new(4) {
  expect Card.write(3, [u8(7); 1024]) fails CardError { code: bad_transfer }
  expect Card.write(0, [u8(7); 100]) fails CardError { code: bad_transfer }
}
