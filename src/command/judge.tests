// Judges the command's work on generated projects. The judge calls none of the program's modules,
// so that a slip in one of them can't change the verdict too.
import unicode
import server/scenarios { read_file, run_command }
import ../main { with_files }

// Generated labels are made of a few pieces, so that they often clash. `letter` is the shortcut
// that a piece gives if it's marked.
table Piece     | text: Str  | letter: Char? {
  small_a       | "a"        | 'a'
  capital_a     | "A"        | 'a'
  small_b       | "b"        | 'b'
  small_e       | "e"        | 'e'
  acute         | "é"        | 'é'
  capital_acute | "E\u{301}" | 'é'
  gap           | " … "      | none
  ampersand     | "&&"       | none
  placeholder   | `{ab}`     | none
}

// What comes before a label's key, between that and its text, and after its text.
table Layout | lead: Str      | equals: Str | ending: Str {
  plain      | ""             | " = "       | "\n"
  tight      | ""             | "="         | "\r\n"
  loose      | "\n\t "        | "  =\t"     | " \n"
  noted      | "# a = &b\r\n" | " = "       | "\r\n\r\n"
}

data Sketch {
  pieces: List<Piece>,
  layout: Layout,
  mark: u8?,
  shipped: Piece?,
  is_pinned: Bool,
  is_in: [Bool; 3],
}

type Sketches = List<Sketch> where it.size <= 8

// The piece that has the marker at first.
fn Sketch.marked(self) -> Int? {
  at = Int(try @mark) % max(@pieces.size, 1)
  if @pieces.get(at)?.letter is none { none } else { at }
}

fn Sketch.line(self, key: Int, marked: Int?) -> Text {
  var line = "{@layout.lead}k{key}{@layout.equals}"
  for at, piece in @pieces {
    line.add(if at == marked { "&{piece.text}" } else { piece.text })
  }

  line + @layout.ending
}

fn Sketch.wanted(self) -> Char? {
  letter = try @shipped?.letter
  if not @is_pinned and @pieces.any(piece => piece.letter == letter) { letter } else { none }
}

// Says whether a label that's visible together with this one has the letter.
fn is_taken(sketches: [Sketch], letters: [Char?], label: Int, letter: Char?) -> Bool {
  for other, sketch in sketches {
    is_beside = [0, 1, 2].any(menu => sketch.is_in[menu] and sketches[label].is_in[menu])
    if other != label and is_beside and letter is not none and letters[other] == letter {
      return true
    }
  }

  false
}

// What the report should say of a label that ends without its released letter.
fn why_lost(sketches: [Sketch], after: [Char?], label: Int) -> Text {
  if sketches[label].is_pinned { return "It's pinned." }
  letter = sketches[label].wanted() else return "It can't be marked."
  for menu in 0..3 {
    for other, sketch in sketches {
      if sketch.is_in[menu] and sketches[label].is_in[menu] and after[other] == letter {
        return "Taken by k{other} in [M{menu}]."
      }
    }
  }

  panic("k{label} wants a letter that's free")
}

fn check_release(sketches: [Sketch], before: [Char?], after: [Char?], stdout: Str) {
  rivals = List.filled_by(sketches.size, key => if sketches[key].is_pinned {
    before[key]
  } else {
    sketches[key].wanted()
  })

  var kept = 0, lost = 0
  for key, sketch in sketches {
    if not sketch.is_in.has(true) { continue }
    released = sketch.shipped?.letter
    if released is not none and after[key] == released {
      kept += 1
      continue
    }

    expect before[key] is none
      or after[key] == before[key]
      or is_taken(sketches, after, key, before[key])
    letter = released else continue
    lost += 1
    expect sketch.wanted() is none or is_taken(sketches, rivals, key, letter)
    why = why_lost(sketches, after, key)
    expect stdout.contains("k{key}: lost released {unicode.upper_char(letter)}. {why}\n")
  }

  expect stdout.count("lost released") == lost
  expect stdout.ends_with("\nReleased letters: {kept} kept, {lost} lost.\n")
}

fn check_avoided(
  sketches: [Sketch],
  before: [Char?],
  after: [Char?],
  has_release: Bool,
  avoided: Char,
) {
  for key, sketch in sketches {
    is_wanted = has_release and sketch.wanted() == avoided
    if after[key] != avoided or before[key] == avoided or is_wanted { continue }
    for letter in sketch.pieces.filter_map(piece => piece.letter) {
      expect letter == avoided or is_taken(sketches, after, key, letter)
    }
  }
}

test "the saved file follows every rule, judged without the program's own code" (sketches: Sketches)
    with scenarios {
  has_release = each(false, true)
  avoids_a = each(false, true)
  var command = if has_release { "--menus menus --released old main" } else { "--menus menus main" }
  if avoids_a { command.add(" --avoid A") }
  var list = "", original = "", released = "", before = List<Char?>(), pins = List<Char?>()
  for menu in 0..3 {
    list.add("[M{menu}]\n")
    for key, sketch in sketches {
      if sketch.is_in[menu] {
        list.add(if sketch.is_pinned { "k{key} pinned\n" } else { "k{key}\n" })
      }
    }
  }

  for key, sketch in sketches {
    original.add(sketch.line(key, sketch.marked()))
    if sketch.shipped is some(piece) { released.add("k{key} = x&{piece.text}\n") }
    before.push(if sketch.marked() is some(at) { sketch.pieces[at].letter } else { none })
    pins.push(if sketch.is_pinned { before[key] } else { none })
  }

  with_files([("menus", list), ("main", original), ("old", released)], () => {
    outcome = run_command(command)
    saved = read_file("main") else panic("the file is gone")
    for key, pin in pins {
      if is_taken(sketches, pins, key, pin) {
        expect outcome.exit_code == 2 and saved == original
        return
      }
    }

    // Each line has to be its old self, with a marker on one of its letters or on none.
    var rest = saved[..], after = List<Char?>()
    for key, sketch in sketches {
      marked = List
        .filled_by(sketch.pieces.size, at => at)
        .first_where(
          at => sketch.pieces[at].letter is not none and rest.starts_with(sketch.line(key, at))
        )
      rest = rest.strip_prefix(sketch.line(key, marked)) else panic("the wording of k{key} changed")
      after.push(if marked is some(at) { sketch.pieces[at].letter } else { none })
      is_working = before[key] is not none and not is_taken(sketches, before, key, before[key])
      must_stay = if has_release { after[key] == before[key] } else { is_working }
      if sketch.is_pinned or must_stay or not sketch.is_in.has(true) {
        expect marked == sketch.marked()
      }
    }

    expect rest == ""
    var exit_code = 0
    for key, sketch in sketches {
      expect not is_taken(sketches, after, key, after[key])
      is_lacking = after[key] is none and not sketch.is_pinned and sketch.is_in.has(true)
      expect outcome.stdout.contains("k{key}: no shortcut") == is_lacking
      if is_lacking {
        exit_code = 1
        expect sketch.pieces.all(
          piece => piece.letter is none or is_taken(sketches, after, key, piece.letter)
        )
      }
    }

    expect outcome.exit_code == exit_code
    if avoids_a { check_avoided(sketches, before, after, has_release, 'a') }
    if has_release { check_release(sketches, before, after, outcome.stdout) }
    expect run_command(command).stdout.contains(": 0 changed") and read_file("main") == saved
  })
}
