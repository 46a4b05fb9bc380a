data Seen { bytes: List<u8>, flaw: Flaw? = none }

// Feeds a capture in pieces of the given sizes, and then the rest of it.
fn split(capture: [u8], piece_sizes: [u8] = [], max_frame_size: u32 = 4) -> List<Seen> {
  var splitter = Splitter(max_frame_size), seen = List<Seen>(), at = 0
  for size in piece_sizes {
    end = min(at + size, capture.size)
    splitter.feed(capture[at..end], (bytes, flaw) => seen.push(Seen { bytes, flaw }))
    at = end
  }

  splitter.feed(capture[at..], (bytes, flaw) => seen.push(Seen { bytes, flaw }))
  splitter.finish((bytes, flaw) => seen.push(Seen { bytes, flaw }))
  seen
}

test "escapes are undone, and empty frames are skipped" {
  expect split([]).is_empty()
  expect split([0xc0, 1, 0xc0, 0xc0, 2, 0xc0]) == [Seen { bytes: [1] }, Seen { bytes: [2] }]
  expect split([0xdb, 0xdc, 0xdb, 0xdd, 0xc0]) == [Seen { bytes: [0xc0, 0xdb] }]
}

test "a bad escape spoils only its own frame" {
  expected = [Seen { bytes: [1], flaw: :bad_escape }, Seen { bytes: [3] }]
  expect split([1, 0xdb, 2, 0xc0, 3, 0xc0]) == expected
  expect split([1, 0xdb, 0xc0, 3, 0xc0]) == expected
}

test "a frame that's too long or never ends has a flaw" {
  expect split([1, 2, 3, 4, 0xc0]) == [Seen { bytes: [1, 2, 3, 4] }]
  expect split([1, 2, 3, 4, 5, 0xc0]) == [Seen { bytes: [1, 2, 3, 4], flaw: :too_long }]
  expect split([1, 0xc0, 2]) == [Seen { bytes: [1] }, Seen { bytes: [2], flaw: :cut_off }]
}

// The bytes that matter to the format, and one that doesn't.
table Symbol     | byte: u8 {
  end            | 0xc0
  escape         | 0xdb
  escaped_end    | 0xdc
  escaped_escape | 0xdd
  other          | 7
}

type Small = u8 where it <= 8

test "frames come back as they were sent" (frames: List<List<Symbol>>, piece_sizes: List<Small>) {
  var capture = List<u8>(), expected = List<Seen>()
  for frame in frames {
    for symbol in frame {
      match symbol {
        :end => capture.extend([0xdb, 0xdc])
        :escape => capture.extend([0xdb, 0xdd])
        else => capture.push(symbol.byte)
      }
    }

    capture.push(0xc0)
    if not frame.is_empty() {
      expected.push(Seen { bytes: frame.map(symbol => symbol.byte) })
    }
  }

  expect split(capture, piece_sizes.map(size => u8(size)), 1_000_000) == expected
}

test "where the pieces are cut makes no difference, even to damaged frames" (
  symbols: List<Symbol>,
  piece_sizes: List<Small>,
  max_frame_size: Small,
) {
  capture = symbols.map(symbol => symbol.byte)
  expect split(capture, piece_sizes.map(size => u8(size)), max_frame_size)
    == split(capture, [], max_frame_size)
}

test "a frame that's all escapes is only too long when its own bytes are" {
  longest: List<u8> = [0xdb, 0xdc, 0xdb, 0xdc, 0xdb, 0xdc, 0xdb, 0xdc]
  expect split(longest + [0xc0], [1]) == [Seen { bytes: [0xc0, 0xc0, 0xc0, 0xc0] }]
  expect split(longest + longest + [0xc0], [1])[0].flaw == :too_long
}

test "input with no end byte isn't all kept" {
  var splitter = Splitter(4)
  for _ in 0..100 {
    splitter.feed([1, 2, 3], (_, _) => panic("no frame has ended"))
  }

  expect splitter.pending.size == 10
}
