// These tests write labels from the notations' own grammars, so they know which parts are shown.
import ./letters

// Every text that has one choice from each part, in order. A | separates a part's choices.
fn spellings(parts: [Str]) -> List<Text> {
  first = parts.first() else return [""]
  rests = spellings(parts[1..])
  first.split('|').list().flat_map(start => rests.map(rest => start + rest))
}

const variables =
  spellings(["%|$", "1|12|L1|nom|Nom|my_name|PRODUCTNAME|numéro|nume\u{301}ro|(ARG1)|\{nom}"])

const notations: List<List<Text>> = [
  spellings(["%", "|2$|(nom)|(prénom)|<nom>|0:", "|-|+|#|'|0-", "|12|*", "|.|.3|.*", "s|X|lld|Lf"]),
  spellings(["%1!", "s|02X|-5.2f|I64d", "!"]),
  variables,
  spellings([`{`, `0|nom|n, plural, one {x} other {y}`, `}`]),
  spellings([`\`, `n|\|0|351|xe9|x00E9|u00e9|U0001F4C1|u{e9}|u{1F4C1}|N{BULLET}`]),
  ["b", "small", "DIV", "h1", "source", "x-key"].map(name => "<{name}></{name}>"),
  spellings(["<", "img|head|x-key", `/| /| src=a| src="a>b"| alt='a>b' src="c"/`, ">"]),
  spellings(["<", "br|hr|li|qt|/div|!-- a > b --", ">"]),
]

// What may come just before a code. U+0600 is a sign that joins the character after it.
const leads = spellings(["| |(|-|\\|\u{600}"])

// A backslash before an escape would make another escape.
fn led(lead: Str, code: Str) -> Text {
  if lead == `\` and code.starts_with(`\`) { code } else { lead + code }
}

// The letters that could be given a marker.
pub fn offered(wording: Str) -> Text {
  letters.spots(wording)
    .filter(spot => spot.place != :keep_only)
    .map(spot => "{spot.letter}")
    .join("")
}

test "no code or hint offers a letter, whatever comes before it" {
  for code in notations.flat_map(codes => codes) + spellings(["\t|\\t", "Ctrl+O"]) {
    expect leads.map(lead => led(lead, code)).filter(wording => offered(wording) != "") == []
  }
}

data Sketch { lead: u8, notation: u8, spelling: u16 }

fn Sketch.text(self) -> Text {
  codes = notations[Int(@notation) % notations.size]
  led(leads[Int(@lead) % leads.size], codes[Int(@spelling) % codes.size])
}

test "a run of codes offers no letter" (sketches: List<Sketch>) {
  expect offered(sketches.map(sketch => sketch.text()).join("")) == ""
}

test "no two variables side by side offer a letter" {
  pairs = variables.flat_map(first => variables.map(second => first + second))
  expect pairs.filter(wording => offered(wording) != "") == []
}

test "the word after a code keeps all its letters" {
  for code in notations.flat_map(codes => codes) {
    for gap in " -.:!'()/,…".chars {
      expect ["{code}{gap}Datei", "{code}{gap}DATEI"].filter(wording => offered(wording) != "datei")
        == []
    }

    expect offered("{code} de") == "de" and offered("{code}(O)") == "o"
  }
}

test "a lowercase word after a placeholder and a hyphen keeps all its letters" {
  expect offered("{each("%s", "%1", "%2$s", "%.2f", "%1!s!", "$nom", "$(ARG1)")}-bestand")
    == "bestand"
}

test "a sign that opens no code hides nothing after it" {
  sign = each("%", "$", `{`, `\`, "<", "%(", "%<", "$(", "<!--")
  expect offered("{sign}{each(" ", "-", ")")}Vue x=1") == "vuex1"
}

test "a name between two percent signs is one placeholder" {
  expect offered("{each("%file.name%", "%file-name%")} de") == "de"
  expect offered("%s-Datei%s") == "datei"
}
