// The address of a message, which may have OSC 1.0's wildcards: ? * [a-z] [!a-z] {this,that}.
//
// Matching follows every possibility at once, as the set of offsets in the address that the pattern
// so far could have reached. It never backtracks, so its time is linear in the pattern's size.
import ./address { Address, Offsets, name_characters }

// Like Offsets, but the end of the address counts too.
type Reached = i128 where 0 <= it < 2 << address.max_size

pub type Pattern { pub readonly text: Text, has_wildcards: Bool }

// Returns none unless `bytes` is a pattern.
pub fn read(bytes: [u8]) -> Pattern? {
  claim if result is some(pattern) { pattern.text.bytes == bytes and bytes.starts_with("/") }

  if not bytes.starts_with("/") or pieces(bytes).any(piece => piece is :invalid) { return none }
  has_wildcards = pieces(bytes).any(piece => piece is not :character(_))
  Pattern { text: try bytes.utf8(), has_wildcards }
}

pub fn Pattern.matches(self, address: Address) -> Bool {
  if not @has_wildcards { return @text == address.text }
  var reached = Reached(1)
  for piece in pieces(@text) {
    reached = advance(reached, piece, address)
    if reached == 0 { return false }
  }

  (reached >> address.text.size) & 1 == 1
}

// Returns the offsets at which `piece` can end, if it begins at one of `from`. No wildcard matches
// a slash.
fn advance(from: Reached, piece: Piece, address: Address) -> Reached {
  in_names = address.offsets_in_names()
  match piece {
    :character(c) => step(from, address.offsets_of(c))
    :any_character => step(from, in_names)
    :one_of(list) => step(from, in_names & offsets_listed(list, address))
    :none_of(list) => step(from, in_names & ~offsets_listed(list, address))
    :any_run => run_on(from, in_names)
    :any_word(words) => step_over_any_word(from, words, address)
    :invalid => 0
  }
}

fn step(from: Reached, allowed: Offsets) -> Reached { (from & allowed) << 1 }

// Takes any number of steps. The sum carries each offset along to the end of its run of allowed
// characters, and flips the bits that it passes.
fn run_on(from: Reached, allowed: Offsets) -> Reached {
  from | (((from & allowed) + allowed) ^ allowed)
}

fn step_over_any_word(from: Reached, words: [u8], address: Address) -> Reached {
  var reached = Reached(0), in_word = from
  for c in words {
    if c == ',' {
      reached |= in_word
      in_word = from
    } else {
      in_word = step(in_word, address.offsets_of(c))
    }
  }

  reached | in_word
}

// A minus sign makes a range only if it has a character on each side.
fn offsets_listed(list: [u8], address: Address) -> Offsets {
  var offsets = Offsets(0), rest = list
  loop {
    match rest {
      [low, '-', high, ..] => {
        offsets |= address.offsets_between(low, high)
        rest = rest[3..]
      }
      [c, ..] => {
        offsets |= address.offsets_of(c)
        rest = rest[1..]
      }
      [] => return offsets
    }
  }
}

// ## A pattern's pieces
// They're read afresh for each match, so that a waiting cue takes little more room than its bytes.

type Piece =
  | character(u8)
  | any_character
  | any_run
  | one_of([u8])
  | none_of([u8])
  | any_word([u8])
  | invalid

type Pieces { rest: [u8] }

fn pieces(pattern: [u8]) -> Pieces { Pieces { rest: pattern } }

Pieces is Iterator {
  fn next(edit self) -> Piece? {
    first = try @rest.first()
    @rest = @rest[1..]
    match first {
      '?' => :any_character
      '*' => :any_run
      '[' => {
        list = @read_group(']') else return :invalid
        if list.strip_prefix("!") is some(excluded) { :none_of(excluded) } else { :one_of(list) }
      }
      '{' => :any_word(@read_group('}') else return :invalid)
      else => if first == '/' or name_characters.has(first) { :character(first) } else { :invalid }
    }
  }
}

// Returns what comes before the closing bracket, or none if that's missing or it isn't all plain.
fn Pieces.read_group(edit self, closer: u8) -> [u8]? {
  (group, after) = @rest.cut(closer)
  @rest = try after
  if group.all(c => c == ',' or name_characters.has(c)) { group } else { none }
}
