// Returns each token's text and line.
fn tokens(source: Str) -> Text {
  var lexer = Lexer.new(source), found = List<Text>()
  while lexer.token.kind is not :end {
    token = lexer.advance()
    found.push("{token.text}@{token.line}")
  }

  found.join(" ")
}

test tokens {
  "int*p[0x1F];"                    => "int@1 *@1 p@1 [@1 0x1F@1 ]@1 ;@1"
  "a<<1<b,..."                      => "a@1 <<@1 1@1 <@1 b@1 ,@1 ...@1"
  `'\'' "a\"//b"`                   => `'\''@1 "a\"//b"@1`
  "\u{feff}a /* é\n */ b // c\r\nd" => "a@1 b@2 d@3"
  "a // still \\\r\n a comment\nb"  => "a@1 b@3"
  "#pragma once\n # include <stdint.h> /* for\n int32_t */\na" => "a@4"
  ""                                => ""
}

test "what can't be read is refused, with its line" {
  expect tokens("a\n/* b") fails Invalid { line: 2, message: "this comment never ends" }
  expect tokens("\"a\nb\"") fails Invalid { line: 1, message: "this quotation never ends" }
  expect tokens(each("#define N 4", `#include "types.h"`)) fails Invalid { line: 1, .. }
  expect tokens("é") fails Invalid { line: 1, .. }
  expect tokens("\n#pragma pack(1)") fails Invalid {
    line: 2,
    message: "#pragma pack(1) isn't supported",
  }
}

test "any text is split or refused" (source: Text) {
  _ = tokens(source) catch Invalid(_) { "" }
}

test "a comment doesn't swallow the declarations after it" {
  expect tokens("#include <stdint.h> // see include/*.h\na /* b */") == "a@2"
  expect tokens("// old Mac\ra") == "a@2"
  expect tokens("/* *\\\n/ a /* b */") == "a@2"
}

test "every comment ends where it does in C" {
  line_break = each("\n", "\r\n", "\r")
  directive = each("", "#pragma once ", "#include <stdint.h>")
  inside = each("", "/*", "//", "*", "\"", "#x")
  splice = each("", "\\{line_break}", "\\ \t{line_break}")
  comment = each("//{inside}{splice} x", "/* {inside} x *{splice}/")

  line = if splice.is_empty() { 3 } else { 4 }
  expect tokens("a{line_break}{directive}{comment}{line_break}b /* x */ c")
    == "a@1 b@{line} c@{line}"
}
