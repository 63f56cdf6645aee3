// Follows the preprocessor's line markers, such as `# 1 "stdio.h" 1 3 4`, to tell which lines stand
// in a system header.
//
// Flag 1 enters a file, 2 returns to one, and 3 is for a system header. But GCC also sets and
// clears 3 in the middle of a file, to say where a macro's tokens were written.

pub type Header {
  pub readonly is_system: Bool = false,
  name: Str = "",
  line_offset: i128 = 0,  // Adding this to a line of the input gives that line's number in here.
}

pub fn Header.new() -> Header { Header {} }

// GCC passes over fewer lines than this by leaving them empty, with no marker.
const shortest_jump = 8

// Takes in the marker on this line of the input. `number` is the one that it gives the next line.
pub fn Header.follow(edit self, marker: Str, number: u64, line: Int, is_after_token: Bool) {
  from marker

  jump = i128(number) - (@line_offset + line)
  @line_offset = i128(number) - line - 1
  (name, some(after)) = (marker.cut('"').1 else return).cut_last('"') else return
  flags = after.words().list()
  if name != @name or flags.has("1") or flags.has("2") {
    @name = name
    @is_system = flags.has("3")
    return
  }

  // `#pragma GCC system_header` leaves a lone 3 between two lines. The macros of such a header
  // leave one too, but they break into a line, so their marker repeats that line or jumps on from
  // it.
  is_inside_line = jump < 0 or (is_after_token and jump >= shortest_jump)
  if flags is ["3"] and not is_inside_line { @is_system = true }
}
