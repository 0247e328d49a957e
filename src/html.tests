// These tests write HTML from its own grammar, so they know which parts of a label are shown.
import ./codes { offered }

test "words in angle brackets are wording, and so are those between tags" {
  expect offered(each("<Source>", "<Sour/ce>", "<Sour = ce>", "%<b>Source</b>")) == "source"
}

// A start tag, drawn from its grammar. Its text has no z, which the tests use for wording.
data Tag { name: Name, case: Case, attributes: List<Attribute>, padding: List<Space> }

table Name | is_common: Bool | shows_content: Bool {
  a        | true            | true
  img      | false           | true
  h1       | false           | true
  color    | false           | true
  styles   | false           | true
  style    | false           | false
  script   | false           | false
  title    | false           | false
}

type Case = lower | upper | capitalized

fn Case.spell(self, name: Str) -> Text {
  match self {
    :lower => name
    :upper => name.upper_ascii()
    :capitalized => name[..1].upper_ascii() + name[1..]
  }
}

table Space   | text: Str {
  plain       | " "
  tab         | "\t"
  escaped_tab | `\t`
  escaped_lf  | `\n`
  escaped_cr  | `\r`
}

fn written(spaces: [Space]) -> Text { spaces.map(space => space.text).join("") }

data Attribute { lead: Space, before_equals: List<Space>, after_equals: List<Space>, value: Value }

table Value     | text: Str {
  bare          | "red"
  quoted        | `"a>b"`
  single_quoted | `'a">b'`
  escaped       | `\"a>b\"`
}

fn Attribute.text(self) -> Text {
  "{@lead.text}src{written(@before_equals)}={written(@after_equals)}{@value.text}"
}

fn Tag.text(self) -> Text {
  attributes = @attributes.map(attribute => attribute.text()).join("")
  "<{@case.spell(@name.name)}{attributes}{written(@padding)}>"
}

test "a drawn tag offers no letter if it's common or has an attribute" (tag: Tag) {
  if tag.name.is_common or not tag.attributes.is_empty() {
    expect offered("{each("", "% ", "%", `\`)}{tag.text()}Z") == "z"
  } else {
    expect offered(tag.text()).starts_with(tag.name.name)
  }
}

test "a drawn doctype offers no letter" (case: Case, space: Space) {
  rest = each("", " html", ` HTML PUBLIC "-//W3C//DTD HTML 4.0//EN" `).replace(" ", space.text)
  expect offered("<!{case.spell("doctype")}{rest}>Z") == "z"
  expect offered("<!{case.spell("doctypes")}{rest}>").starts_with("doctypes")
}

test "a drawn = that follows no word but the name makes no tag" (lead: Space, more: List<Space>) {
  equals = each("=1", "= 1", "== 1", "= = 1")
  expect offered("<Echelle{lead.text}{written(more)}{equals}>").starts_with("echelle")
}

// What's seen of the content between this tag and its end tag.
fn Tag.shown(self, content: Str) -> Text {
  if @name.shows_content { content } else { "" }
}

data EndTag { case: Case, padding: List<Space> }

fn EndTag.text(self, name: Str) -> Text { "</{@case.spell(name)}{written(@padding)}>" }

test "a drawn tag offers no letter if it's closed" (tag: Tag, end: EndTag) {
  expect offered("{tag.text()}Z{end.text(tag.name.name)}\\tF2") == tag.shown("z")
  expect offered("{tag.text().trim_suffix(">")}/>Z") == "z"
}

test "a drawn name with = right after it is a tag just if it has an end tag" (
  tag: Tag,
  after_equals: List<Space>,
  value: Value,
  end: EndTag,
) {
  name = tag.name.name
  var text = tag.text()
  text.insert(1 + name.size, "={written(after_equals)}{value.text}")
  expect offered("{text}Z{end.text(name)}") == tag.shown("z")
  for other in ["", end.text("{name}s"), "</{name} "] {
    expect offered("{text}Z{other}").starts_with(name)
  }
}

test "a tab in angle brackets that are wording still starts a hint" {
  expect offered("<Vue{each("\t", `\t`)}F2> Z") == "vue"
}

test "a letter after an escaped backslash isn't a space in a tag" {
  expect offered(`<a\\nb=c>`) == "anbc" and offered(`<a b=\\n"c>d">`) == "d"
}

// What a style, a script or a title may hold. In wording, some of it would open a code or a hint.
table Content    | text: Str {
  word           | "Aide"
  rule           | `p > a { color: red }`
  open_brace     | `{`
  backslash      | `\`
  percent        | "%"
  quote          | `x="`
  comparison     | "a<b "
  open_comment   | "<!--"
  tab            | "\t"
  escaped_tab    | `\t`
  other_end_tags | "</p></titles></script-x>"
}

data Element { tag: Tag, content: List<Content>, end: EndTag }

test "of a run of drawn elements, just what's shown offers letters" (elements: List<Element>) {
  var wording = "", shown = ""
  for element in elements {
    name = element.tag.name
    content = if name.shows_content { "Y" } else { element.content.map(part => part.text).join("") }
    wording.add("{element.tag.text()}{content}{element.end.text(name.name)}Z")
    shown.add("{element.tag.shown("y")}z")
  }

  expect offered(wording) == shown
}

test offered {
  `<style type="a">Vue`               => "vue"
  `<style id="</style>">Vue`          => "vue"
  `<style id="</style>">p</style>Vue` => "vue"
  `<style>p</style id="a>b">Vue`      => "vue"
  "</title>Vue</title>"               => "vue"
  "<!-- <title> -->Vue</title>"       => "vue"
  "<Title>Vue</style>"                => "titlevue"
  "<script/>p</script>Vue"            => "vue"
}
