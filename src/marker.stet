// The notation for shortcuts: & comes before the underlined character, and && is an ampersand.

// What a person sees of a label that's written as `source`.
pub spec fn shown(source: [u8]) -> [u8] {
  first = source.first() else return []
  if first != '&' { return [first] + shown(source[1..]) }
  if source.get(1) == '&' { ['&'] + shown(source[2..]) } else { shown(source[1..]) }
}

// Where its markers stand in what's shown, if that starts at the offset `start`.
pub spec fn markers_in(source: [u8], start: Int) -> [Int] {
  first = source.first() else return []
  if first != '&' { return markers_in(source[1..], start + 1) }
  if source.get(1) == '&' {
    markers_in(source[2..], start + 1)
  } else {
    [start] + markers_in(source[1..], start)
  }
}

// A label without its notation. `markers` has the offset in the wording at which each one stood.
pub data Unmarked { wording: List<u8>, markers: List<Size> }

pub fn read(source: [u8]) -> Unmarked {
  claim result.wording == shown(source)
  claim result.markers == markers_in(source, 0)

  var wording = List<u8>(), markers = List<Size>(), at: Size = 0
  while at < source.size {
    invariant wording + shown(source[at..]) == shown(source)
    invariant markers.map(offset => Int(offset)) + markers_in(source[at..], wording.size)
      == markers_in(source, 0)

    if source[at] != '&' {
      wording.push(source[at])
      at += 1
    } else if source.get(at + 1) == '&' {
      wording.push('&')
      at += 2
    } else {
      markers.push(wording.size)
      at += 1
    }
  }

  Unmarked { wording, markers }
}

// Returns the label with its marker at an offset in the wording, or with no marker. An ampersand
// can't be marked, since the notation has no way to say so.
pub fn move(source: [u8], to: Size?) -> List<u8> {
  claim shown(result) == shown(source)

  write(read(source).wording, to)
}

fn write(wording: [u8], marker_at: Size?) -> List<u8> {
  claim shown(result) == wording

  var written = List<u8>()
  for at, byte in wording {
    // What's written so far shows the wording so far, whatever is added to it.
    invariant is_whole(written) and shown(written) == wording[..at]

    spec before = written
    spec piece: [u8] = if byte == '&' or at == marker_at { ['&', byte] } else { [byte] }
    if byte == '&' or at == marker_at { written.push('&') }
    written.push(byte)
    prove written == before + piece
    proof shown_in_parts(before, piece)
  }

  written
}

// The source doesn't end in a lone &, whose meaning would depend on what comes next.
spec fn is_whole(source: [u8]) -> Bool {
  first = source.first() else return true
  if first != '&' { is_whole(source[1..]) } else { source.size > 1 and is_whole(source[2..]) }
}

proof fn shown_in_parts(start: [u8], rest: [u8]) {
  require is_whole(start)
  claim shown(start + rest) == shown(start) + shown(rest)
  claim is_whole(start + rest) == is_whole(rest)

  if start.first() is some(first) {
    shown_in_parts(start[if first == '&' { 2 } else { 1 }..], rest)
  }
}
