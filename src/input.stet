// Reads the input a line at a time, without its byte-order marks.
import io

const byte_order_mark: [u8] = "\u{feff}"

// Any line may start with byte-order marks, as where files were joined. They're skipped before the
// line is read, so those at the very end of the input make no line.
pub fn next_line(edit input: io.Reader) -> List<u8>? {
  claim before io.Reader.read_line(_, _) { last skip_mark returned false }

  while skip_mark(edit input) {}
  input.read_line()
}

// Returns false if there's none. It asks for a byte at a time, so that a short line from a pipe
// needn't wait for the next.
fn skip_mark(edit input: io.Reader) -> Bool {
  claim never uses files except [files.read]

  // It skips a mark if that's what the input holds next, and it never skips anything else.
  spec start = (old input).position()
  claim if succeeds {
    input.position() == start + if result { 3 } else { 0 }
  }

  claim every contents: List<u8> {
    if succeeds and io.holds(input.name, contents) {
      end = min(contents.size, input.end)
      result == (start <= end and contents[start..end] is [0xef, 0xbb, 0xbf, ..])
    }
  }

  for at, byte in byte_order_mark {
    invariant input.buffered().starts_with(byte_order_mark[..at])

    if input.fill(at + 1) <= at or input.buffered()[at] != byte { return false }
  }

  input.skip(byte_order_mark.size)
  true
}
