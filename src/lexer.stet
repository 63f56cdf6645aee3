// Splits C declarations into tokens, one at a time.
import ./markers { Header }

pub data Invalid { line: Int, message: Text }

pub type TokenKind = word | number | character | string | symbol | end
pub data Token { kind: TokenKind, text: Str, line: Int }

pub type Lexer {
  pub readonly token: Token,
  pub readonly header: Header = Header.new(),
  rest: Str,
  line: Int = 1,
  is_at_line_start: Bool = true,
}

const blanks = ascii_set(" \t\u{b}\u{c}")
const line_ends = ascii_set("\r\n")
const word_bytes = ascii_set_where(c => c.is_letter() or c.is_digit() or c is '_' | '$')
const long_symbols: List<Text> = ["...", "<<", ">>", "<=", ">=", "==", "!=", "&&", "||"]

pub fn Lexer.new(source: Str) -> Lexer {
  var lexer = Lexer {
    token: Token { kind: :end, text: "", line: 1 },
    rest: source.trim_prefix("\u{feff}"),
  }

  _ = lexer.advance()
  lexer
}

// Moves to the next token, and returns the one that was current.
pub fn Lexer.advance(edit self) -> Token {
  @skip_to_token()
  (kind, size) = @measure_token()
  next = Token { kind, text: long_spelling(@rest[..size]), line: @line }
  @rest = @rest[size..]
  @is_at_line_start = false
  replace(edit @token, next)
}

fn long_spelling(text: Str) -> Str {
  match text {
    "__attribute" => "__attribute__"
    "__asm" => "__asm__"
    else => text
  }
}

// Returns the token after the current one.
pub fn Lexer.peek(self) -> Token {
  var ahead = copy self
  _ = ahead.advance()
  ahead.token
}

pub fn Lexer.eat(edit self, text: Str) -> Bool {
  if @token.text != text { return false }
  _ = @advance()
  true
}

pub fn Lexer.demand(edit self, text: Str) {
  if not @eat(text) { fail @expected("'{text}'") }
}

// Moves past the current token. If that opens a bracket, goes on past the one that closes it.
pub fn Lexer.skip_group(edit self) {
  var depth = 0
  loop {
    if @token.kind is :end { fail @expected("a closing bracket") }
    match @advance().text {
      "(" | "[" | "\{" => depth += 1
      ")" | "]" | "}" => depth -= 1
      else => {}
    }

    if depth <= 0 { return }
  }
}

pub fn Lexer.error(self, message: Str) -> Invalid { Invalid { line: @token.line, message } }

pub fn Lexer.expected(self, wanted: Str) -> Invalid {
  found = if @token.kind is :end { "the end of the file" } else { "'{@token.text}'" }
  @error("expected {wanted}, but found {found}")
}

fn Lexer.skip_to_token(edit self) {
  loop {
    @rest = @rest.trim_start_chars(blanks)
    match @rest.get(0) else return {
      '\n' | '\r' => {
        _ = @skip_line_break()
        @is_at_line_start = true
      }
      '/' if @rest.starts_with("//") => @skip_line_comment()
      '/' if @rest.starts_with("/*") => @skip_block_comment()
      '#' if @is_at_line_start => @skip_directive()
      else => return
    }
  }
}

fn Lexer.skip(edit self, size: Int) { @rest = @rest[size..] }

// What's left of the current line, without its line break.
fn Lexer.rest_of_line(self) -> Str { @rest[..@rest.find_in(line_ends) else @rest.size] }

// Like GCC, this takes LF, CR LF or CR alone. Returns false if there's none here.
fn Lexer.skip_line_break(edit self) -> Bool {
  @rest = @rest.strip_prefix("\r\n")
    else @rest.strip_prefix("\n")
    else @rest.strip_prefix("\r")
    else return false
  @line += 1
  true
}

// A backslash at the end of a line joins the next line to it. Returns false if there's none here.
fn Lexer.skip_splice(edit self) -> Bool {
  after = @rest.strip_prefix("\\")?.trim_start_chars(blanks) else return false
  if after.get(0) is not some('\n' | '\r') { return false }
  @rest = after
  @skip_line_break()
}

// Stops before the line break.
fn Lexer.skip_line_comment(edit self) {
  loop {
    line = @rest_of_line()
    @skip(line.size)
    if not (line.trim_end_chars(blanks).ends_with("\\") and @skip_line_break()) { return }
  }
}

const block_comment_stops = ascii_set("*\r\n")

fn Lexer.skip_block_comment(edit self) {
  line = @line
  @skip(2)
  while @rest.find_in(block_comment_stops) is some(size) {
    @skip(size)
    if @skip_line_break() { continue }
    @skip(1)
    while @skip_splice() {}
    if @rest.starts_with("/") { return @skip(1) }
  }

  fail Invalid { line, message: "this comment never ends" }
}

// Skips a directive that can't change a layout, and refuses any other.
fn Lexer.skip_directive(edit self) {
  line = @rest_of_line()
  before_comment = line.cut_text("//").0.cut_text("/*").0
  directive = before_comment[1..].trim()
  match directive.words().list() {
    [first, ..] if first.to_u64() is some(number) => {
      is_after_token = @token.kind is not :end and @token.line == @line - 1
      @header.follow(line, number, @line, is_after_token)
      return @skip(line.size)
    }
    ["include", "<stdarg.h>" | "<stdbool.h>" | "<stddef.h>" | "<stdint.h>"] => {}
    ["pragma", "once"] | ["pragma", "GCC", "diagnostic", ..] => {}
    ["pragma", "GCC", "visibility", "push(default)" | "pop"] => {}
    ["pragma", ..] => fail Invalid { line: @line, message: "#{directive} isn't supported" }
    else => fail Invalid {
      line: @line,
      message: "run this file through `cc -E` first, for #{directive}",
    }
  }

  @skip(before_comment.size)
}

fn Lexer.measure_token(self) -> (TokenKind, Int) {
  first = @rest.get(0) else return (:end, 0)
  match first {
    '0'..='9' => (:number, @rest.skip(0, word_bytes))
    '\'' => (:character, @measure_quoted(first))
    '"' => (:string, @measure_quoted(first))
    _ if word_bytes.has(first) => (:word, @rest.skip(0, word_bytes))
    '.' | '<' | '>' | '=' | '!' | '&' | '|' =>
      (:symbol, long_symbols.first_where(symbol => @rest.starts_with(symbol))?.size else 1)
    '!'..='~' => (:symbol, 1)
    else => fail Invalid { line: @line, message: "this line has a character that C doesn't use" }
  }
}

fn Lexer.measure_quoted(self, quote: u8) -> Int {
  var at = 1
  while @rest.get(at) is some(byte) and byte != '\n' {
    if byte == quote { return at + 1 }
    at += if byte == '\\' and @rest.get(at + 1) != '\n' { 2 } else { 1 }
  }

  fail Invalid { line: @line, message: "this quotation never ends" }
}
