// Constant expressions, such as an array's length.
part of parser

fn Parser.parse_expression(edit self) -> Constant {
  max_depth max_nesting

  condition = @parse_binary(1)
  if not @lexer.eat("?") { return condition }
  if_true = @parse_expression()
  @lexer.demand(":")
  if_false = @parse_expression()
  chosen = if condition.value != 0 { if_true } else { if_false }
  constant.of(chosen.value, constant.common_type(if_true, if_false))
}

fn Parser.parse_binary(edit self, min_precedence: Int) -> Constant {
  max_depth max_nesting

  var left = @parse_unary()
  while Operator.all.first_where(candidate => candidate.symbol == @lexer.token.text)
        is some(operator)
      and operator.precedence >= min_precedence {
    _ = @lexer.advance()
    right = @parse_binary(operator.precedence + 1)
    left = operator.apply(left, right)
      else fail @lexer.error("{left.value} {operator.symbol} {right.value} has no value")
  }

  left
}

fn Parser.parse_unary(edit self) -> Constant {
  max_depth max_nesting

  if @lexer.token.kind is :end { fail @lexer.expected("a constant") }
  token = @lexer.advance()
  match token.text {
    "+" => @parse_unary()
    "-" => @parse_unary().negated()
    "~" => @parse_unary().inverted()
    "!" => constant.of_bool(@parse_unary().value == 0)
    "sizeof" => constant.of(@parse_shape().size, :ulong)
    "_Alignof" | "alignof" | "__alignof__" => constant.of(@parse_shape().alignment, :ulong)
    "(" if @starts_type(@lexer.token.text) => @parse_cast()
    "(" => {
      inside = @parse_expression()
      @lexer.demand(")")
      inside
    }
    else => {
      known = match token.kind {
        :number => constant.parse_number(token.text)
        :character => constant.parse_character(token.text)
        :word => {
          @mentions.push(token.text)
          @constants.get(token.text)
        }
        :string | :symbol | :end => none
      }

      known else fail Invalid {
        line: token.line,
        message: "expected a constant, but found '{token.text}'",
      }
    }
  }
}

// Reads a type in parentheses, and returns its size and alignment.
fn Parser.parse_shape(edit self) -> layout.Shape {
  @lexer.demand("(")
  shape = @known_shape(@parse_type_name())
  @lexer.demand(")")
  shape
}

fn Parser.parse_cast(edit self) -> Constant {
  target = @parse_type_name()
  @lexer.demand(")")
  operand = @parse_unary()
  if @release.scalar(target) is some(scalar) and operand.cast(scalar) is some(cast) { return cast }
  fail @lexer.error("a constant can only be cast to an integer of up to 8 bytes")
}
