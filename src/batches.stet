// Cuts the chunks of the input into batches of whole lines.
import masks
import ./rows { Batch, Settings }

const byte_order_mark = "\u{feff}"

// `pending` is the start of a line that no chunk has ended yet.
pub type Batcher { counts_lines: Bool, pending: List<u8> = [], next_line: Size = 1 }

// Rows with ids have no use for their lines' numbers.
pub fn Batcher.new(settings: Settings) -> Batcher { Batcher { counts_lines: not settings.has_ids } }

// Returns the lines that this chunk ends, if any. Only the first and the unended last are copied.
pub fn Batcher.add(edit self, take chunk: List<u8>) -> Batch? {
  last_newline = chunk.find_last('\n') else {
    @pending.extend(chunk)
    return none
  }

  body_start = chunk.find_or_end('\n') + 1
  @pending.extend(chunk[..body_start])
  head = @take_pending()
  @pending.extend(chunk[last_newline + 1..])
  chunk.truncate(last_newline + 1)

  first_line = @next_line
  @next_line += if @counts_lines { count_newlines(chunk) } else { 1 }
  Batch { head, body: chunk, body_start, first_line }
}

// Returns the last line, if it had no ending.
pub fn Batcher.finish(edit self) -> Batch? {
  head = @take_pending()
  if head.is_empty() { none } else { Batch { head, first_line: @next_line } }
}

fn Batcher.take_pending(edit self) -> List<u8> {
  if @next_line == 1 and @pending.starts_with(byte_order_mark) {
    @pending.remove_range(0, byte_order_mark.size)
  }

  @pending.take()
}

simd fn count_newlines(bytes: [u8]) -> Size {
  var count: Size = 0, at: Size = 0
  while at + 64 <= bytes.size {
    block = bytes[at..at + 64]
    count += masks.bitmask_x64(k => block[k] == '\n').count_ones()
    at += 64
  }

  count + bytes[at..].count(byte => byte == '\n')
}
