expect read("&Fichier") == Unmarked { wording: copy "Fichier".bytes, markers: [0] }

expect read("Copier && co&ller")
  == Unmarked { wording: copy "Copier & coller".bytes, markers: [11] }

expect read("R&&&D") == Unmarked { wording: copy "R&D".bytes, markers: [2] }
expect read("&a&b&") == Unmarked { wording: copy "ab".bytes, markers: [0, 1, 2] }

expect move("&Enregistrer", 4) == "Enre&gistrer".bytes
expect move("&Enregistrer", none) == "Enregistrer".bytes
expect move("&R&&D", 2) == "R&&&D".bytes

table Piece | text: Str {
  letter    | "a"
  accented  | "é"
  ampersand | "&"
}

test "a marker is read back from where it was put" (pieces: List<Piece>) {
  source = pieces.map(piece => piece.text).join("")
  wording = read(source).wording
  for at, byte in wording {
    if byte != '&' {
      expect read(move(source, at)) == Unmarked { wording, markers: [at] }
    }
  }

  expect read(move(source, none)) == Unmarked { wording, markers: [] }
}
