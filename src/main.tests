// These tests run the real main on a simulated machine.
import server/scenarios { CommandResult, run_command, write_file }

fn with_tool(scene: fn()) { scenarios.run(main, autostart: false, files: [], scene) }

test "layout lists each type that's defined" with scenarios {
  with_tool(() => {
    write_file(
      "a.h",
      "struct hidden; typedef struct \{ char tag; struct hidden *items[2]; } box; enum e \{ A = 3 };",
    )
    expect run_command("layout a.h") == CommandResult {
      stdout: """
        struct box: 24 bytes, aligned to 8
          tag: char, at 0
          items: struct hidden *[2], at 8
        enum e: 4 bytes
          A = 3

        """,
    }
  })
}

test "input that can't be used exits with 2, and says where" with scenarios {
  with_tool(() => {
    write_file("a.h", "\nint f(thing);;\nthing g(void);")
    expect run_command("layout a.h") == CommandResult {
      exit_code: 2,
      stderr: "abicheck: a.h:2: expected a type, but found 'thing'\n",
    }

    expect run_command("layout b.h")
      == CommandResult { exit_code: 2, stderr: "abicheck: b.h: no such file or folder\n" }
    expect run_command("layout").exit_code == 2
  })
}
