// Cuts a capture into frames, which are delimited as in SLIP (RFC 1055). A frame's length comes
// from where it ends and not from anything that it says, so damage to one can't spread past its end
// byte.

const end_byte: u8 = 0xc0
const escape_byte: u8 = 0xdb
const escaped_end: u8 = 0xdc
const escaped_escape: u8 = 0xdd

pub type Flaw = bad_escape | too_long | cut_off

// Takes a capture in pieces of any size.
pub type Splitter {
  max_frame_size: u32,
  pending: List<u8> = [],    // The start of a frame that hasn't ended yet, still escaped.
  unescaped: List<u8> = [],  // Scratch space.
}

// `max_frame_size` bounds the memory that's used for input in which no frame ever ends.
pub fn Splitter.new(max_frame_size: u32) -> Splitter { Splitter { max_frame_size } }

// Calls `visit` for each frame that ends in this piece. With a flaw, it gets only the frame's
// start.
pub fn Splitter.feed(edit self, piece: [u8], visit: fn([u8], Flaw?)) {
  var at = 0
  while piece[at..].find(end_byte) is some(length) {
    if @pending.is_empty() {
      if length > 0 {
        deliver(piece[at..at + length], @max_frame_size, edit @unescaped, visit)
      }
    } else {
      @keep(piece[at..at + length])
      deliver(@pending, @max_frame_size, edit @unescaped, visit)
      @pending.clear()
    }

    at += length + 1
  }

  @keep(piece[at..])
}

// Calls `visit` if the capture stops inside a frame.
pub fn Splitter.finish(edit self, visit: fn([u8], Flaw?)) {
  if @pending.is_empty() { return }
  deliver(@pending, @max_frame_size, edit @unescaped, (start, _) => visit(start, :cut_off))
  @pending.clear()
}

// Escaping at most doubles a frame, so what's kept is enough to tell that one is too long.
fn Splitter.keep(edit self, escaped: [u8]) {
  room = 2 * (Int(@max_frame_size) + 1) - @pending.size
  @pending.extend(escaped.first_items(room))
}

fn deliver(escaped: [u8], max_frame_size: u32, edit frame: List<u8>, visit: fn([u8], Flaw?)) {
  frame.clear()
  is_whole = unescape(escaped, edit frame)
  if frame.size > max_frame_size {
    visit(frame[..max_frame_size], :too_long)
  } else {
    visit(frame, if is_whole { none } else { :bad_escape })
  }
}

// Stops and returns false at an escape that stands for nothing.
fn unescape(escaped: [u8], edit frame: List<u8>) -> Bool {
  var at = 0
  while escaped[at..].find(escape_byte) is some(length) {
    frame.extend(escaped[at..at + length])
    match escaped.get(at + length + 1) {
      some(slip.escaped_end) => frame.push(end_byte)
      some(slip.escaped_escape) => frame.push(escape_byte)
      else => return false
    }

    at += length + 2
  }

  frame.extend(escaped[at..])
  true
}
