part of slip

// Bytes that aren't escapes stand for themselves.
proof fn plain_run(escaped: [u8], length: Int) {
  require 0 <= length <= escaped.size
  require every i in 0..length { escaped[i] != escape_byte }
  claim unescaped(escaped) == escaped[..length] + unescaped(escaped[length..])
  claim is_well_escaped(escaped) == is_well_escaped(escaped[length..])

  if length > 0 { plain_run(escaped[1..], length - 1) }
}

// What the splitter keeps of a long frame gives the same result as all of it would.
proof fn kept_is_enough(escaped: [u8], max_size: u32) {
  claim cut_of(escaped.first_items(2 * (max_size + 1)), max_size) == cut_of(escaped, max_size)

  if escaped.size > 2 * (max_size + 1) {
    start_is_enough(escaped, 2 * (max_size + 1), max_size + 1)
  }
}

// Escaping at most doubles a frame, so its first `kept` bytes settle its first `size`.
proof fn start_is_enough(escaped: [u8], kept: Int, size: Int) {
  require 0 <= 2 * size <= kept <= escaped.size
  decreases size
  claim unescaped(escaped[..kept]).first_items(size) == unescaped(escaped).first_items(size)
  claim if unescaped(escaped).size < size {
    not is_well_escaped(escaped) and not is_well_escaped(escaped[..kept])
  }

  if size > 0 {
    step = if escaped[0] == escape_byte { 2 } else { 1 }
    start_is_enough(escaped[step..], kept - step, size - 1)
  }
}

// Bytes that aren't end bytes only lengthen the frame that they're in.
proof fn no_end(before: [u8], run: [u8], max_size: u32) {
  require every byte in run { byte != end_byte }
  claim unended(before + run) == unended(before) + run
  claim ended_frames(before + run, max_size) == ended_frames(before, max_size)

  if run.size > 0 { no_end(before, run[..run.size - 1], max_size) }
}

proof fn unescaping_undoes_escaping(bytes: [u8]) {
  claim unescaped(escaped_form(bytes)) == bytes and is_well_escaped(escaped_form(bytes))

  if bytes.size > 0 { unescaping_undoes_escaping(bytes[1..]) }
}
