// Reads, writes and copies the blocks of the data area.

part of store

// Puts a block of the data area in the buffer.
pub fn Store.load_data(edit self, block: Blocks) {
  claim @only_read(old self)
  claim if succeeds { @buffered == :data(u32(block)) }
  claim if succeeds and @is_faithful() { @agrees(block * block_size, @buffer) }

  if @buffered == :data(u32(block)) { return }
  @flush()
  @buffered = :nothing
  @medium.read(block, edit @buffer)
  @buffered = :data(u32(block))
}

// Writes part of a data block. The bytes before `at` are kept, and those after the part are zeros.
pub fn Store.write_part(edit self, block: Blocks, at: Size, part: [u8]) {
  require at + part.size <= block_size
  proved require @is_settled()

  claim @keeps_saved(old self) and @keeps_segments(old self)
  claim @only_wrote(old self, block, block + 1)

  spec start = block * block_size
  claim if succeeds {
    @has_bytes(start + at, part) and @has_zeros(start + at + part.size, start + block_size)
  }

  claim if succeeds and @is_faithful() { @keeps_bytes(old self, start, start + at) }

  // Any other write is of a segment, to make room in the buffer.
  claim if succeeds {
    last Card.write(first, sent) returned _ and first == block and sent.size == block_size
  }

  @check_is_data(block)
  if at > 0 { @load_data(block) } else { @flush() }
  @buffered = :nothing
  @buffer[at..at + part.size].copy_from(part)
  @buffer[at + part.size..].fill(0)
  @write_data(block)
  @buffered = :data(u32(block))
}

fn Store.write_data(edit self, block: Blocks) {
  proved require @buffered is :nothing and block >= @layout().data_start()
  proved require @is_settled()
  claim @keeps_saved(old self) and @keeps_segments(old self)
  claim @only_wrote(old self, block, block + 1)
  claim if succeeds {
    @medium.at(block) == @buffer[..] and @has_bytes(block * block_size, @buffer)
  }

  @medium.write(block, @buffer)
}

// Copies one data block to another, through the buffer.
pub fn Store.copy_block(edit self, from: Blocks, to: Blocks) {
  proved require @is_settled()
  claim @keeps_saved(old self) and @keeps_segments(old self)
  claim @only_wrote(old self, to, to + 1)
  claim if succeeds and @is_faithful() { @has_copy(old self, from, to, 1) }

  @check_is_data(to)
  @load_data(from)
  @buffered = :nothing
  @write_data(to)
}

// Writes whole data blocks straight from the caller's memory.
pub fn Store.write_blocks(edit self, first: Blocks, bytes: [u8]) {
  proved require @is_settled()
  claim before Card.write(to, sent) { to == first and sent == bytes }
  claim @keeps_saved(old self) and @keeps_segments(old self)
  claim @only_wrote(old self, first, first + bytes.size / block_size)
  claim if succeeds
      and bytes.size % block_size == 0
      and first * block_size + bytes.size <= 1 << 41 {
    @has_bytes(first * block_size, bytes)
  }

  @check_is_data(first)
  if @buffered is :data(block) and 0 <= (block - first) * block_size < bytes.size {
    @buffered = :nothing
  }

  @medium.write(first, bytes)
}

// Reads whole data blocks straight into the caller's memory.
pub fn Store.read_blocks(edit self, first: Blocks, edit into: [u8]) {
  claim @only_read(old self)
  claim if succeeds and @is_faithful() and into.size % block_size == 0 {
    @agrees(first * block_size, into)
  }

  @medium.read(first, edit into)
}

// A run that reached into the directory could only come from a damaged card, or from another one.
fn Store.check_is_data(self, block: Blocks) {
  if block < @layout().data_start() { fail Problem.damaged }
}
