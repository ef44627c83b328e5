// The names of the lines, and of places along them.

// A line is known by its color, so there are at most six.
pub table Line | hex: u32 {
  rose         | 0xff5c93
  azure        | 0x45a8ff
  lime         | 0x8fe04a
  violet       | 0xb084ff
  mint         | 0x35e0c0
  pearl        | 0xe4e0f0
}

// Posts stand evenly along each line, counted from 0. The rail between two of them is a span.
pub data Place { line: Line, post: Int }
