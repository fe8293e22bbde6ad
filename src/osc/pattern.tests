fn is_match(pattern: Str, text: Str) -> Bool {
  (read(pattern) else panic("not a pattern")).matches(
    address.read(text) else panic("not an address")
  )
}

test "each wildcard of OSC 1.0" {
  expect is_match(
    each(
      "/violin2/page",
      "/violin?/page",
      "/*/*",
      "/v*i*n2*/pa**ge",
      "/violin[12]/page",
      "/violin[1-3]/page",
      "/violin[3-1]/page",
      "/violin[!13-9]/page",
      `/{viola,violin}2/page`,
      `/{vi,viol}{ol,}in2/page{,s}`,
    ),
    "/violin2/page",
  )
  expect not is_match(
    each(
      "/violin2",
      "/violin2/page/",
      "/Violin2/page",
      "/violin2?/page",
      "/violin[13]/page",
      "/violin[!1-3]/page",
      "/violin[]2/page",
      `/{viola,cello}2/page`,
      "//page",
    ),
    "/violin2/page",
  )
}

test "no wildcard matches a slash" {
  expect not is_match(each("/*", "/a*", "/*b", "/a?b", "/a[!x]b", "/a[+-9]b"), "/a/b")
}

test "a minus sign at either end of a list, and a ! after its start, are plain characters" {
  expect is_match(each("/[a-]", "/[-a]"), "/-")
  expect not is_match("/[a-]", "/b")
  expect is_match("/[a!]", "/!")
}

test "brackets must close within their name, and can't hold wildcards" {
  expect read(each("", "a", "/[a", "/a]", `/{a`, `/a}`, "/[a/b]", `/{a/b}`, `/{a*}`, "/a,b"))
    is none
  expect read(each("/a b", "/#", "/é", "/[é]", "/a\n")) is none
}

test "the longest address, against patterns that would stall a search" {
  longest = "/{"a".repeat(address.max_size - 1)}"
  expect is_match("/{"*a".repeat(address.max_size - 1)}*", longest)
  expect not is_match("/{"*a".repeat(address.max_size)}", longest)
  expect not is_match("/{`{,a}`.repeat(5000)}b", longest)
}

// Each part of a pattern, with all the texts of up to three characters that it stands for.
fn parts() -> List<(Text, List<Text>)> {
  runs: List<Text> = ["", "a", "b", "aa", "ab", "ba", "bb"]
  [
    ("a", ["a"]),
    ("b", ["b"]),
    ("/", ["/"]),
    ("?", ["a", "b"]),
    ("*", runs + runs[3..].flat_map(run => [run + "a", run + "b"][..])),
    ("[b-c]", ["b"]),
    ("[!b]", ["a"]),
    (`{,ab,b}`, ["", "ab", "b"]),
  ]
}

test "every small pattern matches just the addresses that it spells out" {
  all = parts()
  ((first, starts), (second, middles), (third, ends)) = (each(all), each(all), each(all))
  var spelled = Set<Text>()
  for start in starts {
    for middle in middles { spelled.extend(ends.map(end => "/{start}{middle}{end}")) }
  }

  for text in ["/a", "/b", "/aa", "/ab", "/ba", "/aab", "/abb", "/bab", "/a/a", "/a/b", "/b/a"] {
    expect is_match("/{first}{second}{third}", text) == spelled.has(text)
  }
}

// ## A slow matcher, from OSC 1.0's words

// Characters on each side of the slash, so that a range may span it.
table Letter | byte: u8 {
  dollar     | '$'
  letter_a   | 'a'
  letter_b   | 'b'
  tilde      | '~'
}

type Word = List<Letter> where it.size <= 3

type Wildcard =
  | exactly(Letter)
  | slash
  | one
  | run
  | range(Letter, Letter)
  | outside(Letter, Letter)
  | either(Word, Word)

fn text_of(letters: [Letter]) -> Text { letters.map(letter => "{Char(letter.byte)}").join("") }

fn Wildcard.written(self) -> Text {
  match self {
    :exactly(letter) => text_of([letter])
    :slash => "/"
    :one => "?"
    :run => "*"
    :range(a, b) => "[{text_of([a])}-{text_of([b])}]"
    :outside(a, b) => "[!{text_of([a])}-{text_of([b])}]"
    :either(a, b) => "\{{text_of(a)},{text_of(b)}}"
  }
}

fn is_between(c: u8, a: Letter, b: Letter) -> Bool {
  a.byte <= c <= b.byte or b.byte <= c <= a.byte
}

fn Wildcard.stands_for(self, text: Str) -> Bool {
  if text.has('/') { return self is :slash and text == "/" }
  match self {
    :exactly(letter) => text == text_of([letter])
    :slash => false
    :one => text.size == 1
    :run => true
    :range(a, b) => text.size == 1 and is_between(text[0], a, b)
    :outside(a, b) => text.size == 1 and not is_between(text[0], a, b)
    :either(a, b) => [a, b].any(word => text == text_of(word))
  }
}

// Tries every way to divide the text among the parts.
fn matches_slowly(wildcards: [Wildcard], text: Str) -> Bool {
  first = wildcards.first() else return text.is_empty()
  for size in 0..=text.size {
    if first.stands_for(text[..size]) and matches_slowly(wildcards[1..], text[size..]) {
      return true
    }
  }

  false
}

type Wildcards = List<Wildcard> where it.size <= 5

// The padding moves the match along the address, across the 64th character and up to the last.
test "a pattern agrees with a slow matcher, anywhere in an address" (wildcards: Wildcards) {
  var ends: List<Text> = [""]
  for size in 0..3 {
    ends += ends
      .filter(end => end.size == size)
      .flat_map(end => ["$", "a", "b", "~", "/"].map(c => end + c))
  }

  written = wildcards.map(wildcard => wildcard.written()).join("")
  for padding in [1, 61, address.max_size - 4] {
    start = "/{"x".repeat(padding)}"
    for end in ends {
      if end.ends_with("/") or end.contains("//") { continue }
      expect is_match(start + written, start + end) == matches_slowly(wildcards, end)
    }
  }
}
