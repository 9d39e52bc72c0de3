// Reads the words, numbers and symbols of a breeding program. Line breaks are only spacing.
import scan
import unicode
import ./quantities { Count, max_count }

// Something wrong in the breeder's program. `at` is a byte offset in its text.
pub data Mistake { at: Size, message: Text }

pub data Name { text: Text, at: Size }

// These can't be names, so that a missing name is never mistaken for the word after it.
const reserved = [
  "backcross", "confidence", "cross", "fixed", "from", "genes", "germination", "has", "het", "line",
  "no", "select", "selecting", "self", "then", "want", "x", "yield",
]

pub type Reader { scanner: scan.Scanner }

pub fn Reader.new(text: Str) -> Reader {
  Reader { scanner: scan.new(text, scan.Comments { line: "#" }) }
}

// Returns the offset of the next token.
pub fn Reader.position(edit self) -> Size {
  _ = @scanner.skip_to_token()
  @scanner.offset()
}

// Returns the next word, number or symbol without consuming it. It's empty at the end of the text.
pub fn Reader.peek(self) -> Text {
  var ahead = copy @scanner
  token = next_token(edit ahead)
  refuse_hash_after(token, ahead)
  token
}

fn is_word_char(c: Char) -> Bool { unicode.is_letter(c) or c is '0'..='9' | '_' | '-' | '.' }

fn next_token(edit scanner: scan.Scanner) -> Text {
  _ = scanner.skip_to_token()
  word = scanner.eat_chars_while(is_word_char)
  if not word.is_empty() { return word }
  symbol = scanner.next() else return ""
  "{symbol}"
}

// In `Wild#7` or `(E x W)#7`, the # is meant to number a line, so a comment would silently drop
// what follows. `scanner` is just past the token.
fn refuse_hash_after(token: Str, scanner: scan.Scanner) {
  if scanner.peek() != '#' { return }
  problem = match token {
    ")" => "'#' can't follow ')'"
    _ if token.chars.all(is_word_char) => "a name can't hold '#'"
    else => return
  }

  fail Mistake {
    at: scanner.offset(),
    message: "{problem}; put a space before it to start a comment",
  }
}

// Consumes the token if it comes next, and returns whether it did.
pub fn Reader.eat(edit self, token: Str) -> Bool {
  // `peek` would refuse a # after some other token, before the caller reports an earlier mistake.
  var ahead = copy @scanner
  if next_token(edit ahead) != token { return false }
  refuse_hash_after(token, ahead)
  @scanner = ahead
  true
}

// Like `eat`, for a word that isn't reserved, in a place where a statement could start. Before `=`,
// it's a name.
pub fn Reader.eat_unless_defined(edit self, word: Str) -> Bool {
  var ahead = copy @scanner
  next_token(edit ahead) == word and next_token(edit ahead) != "=" and @eat(word)
}

pub fn Reader.demand(edit self, token: Str) {
  if not @eat(token) { fail @expected("'{token}'") }
}

// Like `eat`, for a noun in the singular or the plural.
pub fn Reader.eat_noun(edit self, singular: Str) -> Bool { @eat(singular) or @eat("{singular}s") }

pub fn Reader.demand_noun(edit self, singular: Str) {
  if not @eat_noun(singular) { fail @expected("'{singular}s'") }
}

pub fn Reader.expected(edit self, what: Str) -> Mistake {
  Mistake { at: @position(), message: "expected {what}, but found {describe(@peek())}" }
}

// A symbol outside ASCII may be invisible, or look like another, so it's given with its code.
fn describe(token: Str) -> Text {
  match token.char_list() {
    [] => "the end of the file"
    [symbol] if not token.is_ascii() and not unicode.is_letter(symbol) =>
      "'{token}' (U+{Int(symbol).hex(4).upper_ascii()})"
    else => "'{token}'"
  }
}

pub fn Reader.name(edit self, what: Str) -> Name {
  at = @position()
  text = @peek()
  if not (text.chars.first() is some(initial) and unicode.is_letter(initial)) {
    fail @expected(what)
  }

  if reserved.has(text) {
    fail Mistake { at, message: "expected {what}, but found the reserved word '{text}'" }
  }

  @demand(text)
  Name { text, at }
}

pub fn Reader.is_at_number(self) -> Bool { @peek().get(0) is some('0'..='9' | '-' | '.') }

pub fn Reader.count(edit self, most: Count = max_count) -> Count {
  claim if succeeds { result <= most }

  digits = @peek()
  if digits.parse_digits(10) is some(number) and Count.of(number) is some(count) and count <= most {
    @demand(digits)
    return count
  }

  fail @expected("a whole number from 1 to {most.with_commas()}")
}
