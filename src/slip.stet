// Cuts a capture into frames, which are delimited as in SLIP (RFC 1055). A frame's length comes
// from where it ends and not from anything that it says, so damage to one can't spread past its end
// byte.
part proofs/slip

must only panic explicitly

const end_byte: u8 = 0xc0
const escape_byte: u8 = 0xdb
const escaped_end: u8 = 0xdc
const escaped_escape: u8 = 0xdd

pub type Flaw = bad_escape | too_long | cut_off

// Takes a capture in pieces of any size.
pub type Splitter {
  pub readonly max_frame_size: u32,
  pub readonly fed: ProofOnly<List<u8>> = proof_only([]),  // All of the capture so far.
  pending: List<u8> = [],  // The start of a frame that hasn't ended yet, still escaped.
  unescaped: List<u8> = [],  // Scratch space.
}
  claim @pending == unended(@fed).first_items(2 * (@max_frame_size + 1))

// `max_frame_size` bounds the memory that's used for input in which no frame ever ends.
pub fn Splitter.new(max_frame_size: u32) -> Splitter { Splitter { max_frame_size } }

// Calls `visit` for each frame that ends in this piece. With a flaw, it gets only the frame's
// start.
pub fn Splitter.feed(edit self, piece: [u8], visit: fn([u8], Flaw?)) {
  claim @fed == old @fed + piece and @max_frame_size == old @max_frame_size
  claim ended_frames(old @fed, @max_frame_size) + handed_over()
    == ended_frames(@fed, @max_frame_size)

  var at = 0
  while piece[at..].find(end_byte) is some(length) {
    invariant @fed == old @fed + piece[..at]
    invariant ended_frames(old @fed, @max_frame_size) + handed_over()
      == ended_frames(@fed, @max_frame_size)

    spec before = @fed
    spec run = piece[at..at + length]
    proof no_end(before, run, @max_frame_size)
    proof kept_is_enough(unended(before + run), @max_frame_size)
    if @pending.is_empty() {
      if length > 0 {
        deliver(piece[at..at + length], @max_frame_size, edit @unescaped, visit)
      }
    } else {
      @keep(piece[at..at + length])
      deliver(@pending, @max_frame_size, edit @unescaped, visit)
      @pending.clear()
    }

    @fed = proof_only(before + run + [end_byte])
    at += length + 1
  }

  proof no_end(@fed, piece[at..], @max_frame_size)
  @keep(piece[at..])
}

// Calls `visit` if the capture stops inside a frame.
pub fn Splitter.finish(edit self, visit: fn([u8], Flaw?)) {
  claim handed_over() == cut_off_frame(old @fed, @max_frame_size)

  if @pending.is_empty() { return }
  proof kept_is_enough(unended(@fed), @max_frame_size)
  @unescaped.clear()
  _ = unescape(@pending, edit @unescaped)
  _ = hand_over(@unescaped.first_items(@max_frame_size), :cut_off, visit)
  @pending.clear()
  @fed = proof_only([])
}

// Escaping at most doubles a frame, so what's kept is enough to tell that one is too long.
fn Splitter.keep(edit self, escaped: [u8]) {
  proved require every byte in escaped { byte != end_byte }
  claim @fed == old @fed + escaped

  proof no_end(@fed, escaped, @max_frame_size)
  room = 2 * (Int(@max_frame_size) + 1) - @pending.size
  @pending.extend(escaped.first_items(room))
  @fed = proof_only(@fed + escaped)
}

fn deliver(escaped: [u8], max_frame_size: u32, edit frame: List<u8>, visit: fn([u8], Flaw?)) {
  claim handed_over() == [cut_of(escaped, max_frame_size)]

  frame.clear()
  is_whole = unescape(escaped, edit frame)
  if frame.size > max_frame_size {
    _ = hand_over(frame[..max_frame_size], :too_long, visit)
  } else {
    _ = hand_over(frame, if is_whole { none } else { :bad_escape }, visit)
  }
}

// Claims can't name a callback's calls, so `visit` is only ever called through this, whose result
// tells them what it was given.
fn hand_over(bytes: [u8], flaw: Flaw?, visit: fn([u8], Flaw?)) -> ProofOnly<Cut> {
  visit(bytes, flaw)
  proof_only(Cut { bytes, flaw })
}

// Stops and returns false at an escape that stands for nothing.
fn unescape(escaped: [u8], edit frame: List<u8>) -> Bool {
  claim frame == old frame + unescaped(escaped) and result == is_well_escaped(escaped)

  var at = 0
  while escaped[at..].find(escape_byte) is some(length) {
    // What's done, and what the rest stands for, make up the whole.
    invariant old frame + unescaped(escaped) == frame + unescaped(escaped[at..])
    invariant is_well_escaped(escaped) == is_well_escaped(escaped[at..])

    proof plain_run(escaped[at..], length)
    frame.extend(escaped[at..at + length])
    match escaped.get(at + length + 1) {
      some(slip.escaped_end) => frame.push(end_byte)
      some(slip.escaped_escape) => frame.push(escape_byte)
      else => return false
    }

    at += length + 2
  }

  proof plain_run(escaped[at..], escaped.size - at)
  frame.extend(escaped[at..])
  true
}

// The rest is for claims. It says what a capture's frames are, a byte at a time and with no pieces.

// A frame as `visit` gets it.
pub spec data Cut { bytes: List<u8>, flaw: Flaw? }

pub spec fn handed_over() -> [Cut] {
  hand_over.calls.map(call => call.result else Cut { bytes: [], flaw: none })
}

pub spec fn frames_in(capture: [u8], max_size: u32) -> [Cut] {
  ended_frames(capture, max_size) + cut_off_frame(capture, max_size)
}

pub spec fn ended_frames(capture: [u8], max_size: u32) -> [Cut] {
  last = capture.last() else return []
  before = capture[..capture.size - 1]
  if last != 0xc0 or unended(before).size == 0 { return ended_frames(before, max_size) }
  ended_frames(before, max_size) + [cut_of(unended(before), max_size)]
}

pub spec fn cut_off_frame(capture: [u8], max_size: u32) -> [Cut] {
  if unended(capture).size == 0 { return [] }
  [Cut { ..cut_of(unended(capture), max_size), flaw: :cut_off }]
}

// The bytes after the last end byte.
pub spec fn unended(capture: [u8]) -> [u8] {
  last = capture.last() else return []
  if last == 0xc0 { [] } else { unended(capture[..capture.size - 1]) + [last] }
}

spec fn cut_of(escaped: [u8], max_size: u32) -> Cut {
  bytes = unescaped(escaped)
  if bytes.size > max_size { return Cut { bytes: bytes[..max_size], flaw: :too_long } }
  Cut { bytes, flaw: if is_well_escaped(escaped) { none } else { :bad_escape } }
}

// What some bytes stand for, as far as the first broken escape.
spec fn unescaped(escaped: [u8]) -> [u8] {
  first = escaped.first() else return []
  if first != 0xdb { return [first] + unescaped(escaped[1..]) }
  match escaped.get(1) {
    some(0xdc) => [0xc0] + unescaped(escaped[2..])
    some(0xdd) => [0xdb] + unescaped(escaped[2..])
    else => []
  }
}

spec fn is_well_escaped(escaped: [u8]) -> Bool {
  first = escaped.first() else return true
  if first != 0xdb { return is_well_escaped(escaped[1..]) }
  escaped.get(1) is some(0xdc | 0xdd) and is_well_escaped(escaped[2..])
}

// What a sensor sends for a frame's bytes, before the end byte.
pub spec fn escaped_form(bytes: [u8]) -> [u8] {
  claim every byte in result { byte != 0xc0 }
  claim result.size >= bytes.size

  first = bytes.first() else return []
  start: [u8] = match first {
    0xc0 => [0xdb, 0xdc]
    0xdb => [0xdb, 0xdd]
    else => [first]
  }

  start + escaped_form(bytes[1..])
}

// A frame that's sent properly after an end byte arrives whole, whatever came before that byte.
pub proof fn sent_frame_arrives(before: [u8], bytes: [u8], max_size: u32) {
  require before.size == 0 or before[before.size - 1] == 0xc0
  require 0 < bytes.size <= max_size
  claim frames_in(before + escaped_form(bytes) + [0xc0], max_size)
    == frames_in(before, max_size) + [Cut { bytes, flaw: none }]

  no_end(before, escaped_form(bytes), max_size)
  unescaping_undoes_escaping(bytes)
}

// A frame with no flaw stands for every byte between two end bytes, so its length is the one sent.
pub proof fn flawless_frame_was_sent(escaped: [u8], max_size: u32) {
  require every byte in escaped { byte != 0xc0 }
  claim if cut_of(escaped, max_size).flaw is none {
    escaped_form(cut_of(escaped, max_size).bytes) == escaped
  }
}
