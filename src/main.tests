// The command's input, output and exit codes. These tests run the real main on a simulated machine.
import server/scenarios { CommandResult, run_command, start_command }

const hello =
  "fn main() -> Text = greet(\"you\")\nfn greet(who: Text) -> Text = \"hello, \" ++ who\n"

fn with_tool(scene: fn()) {
  scenarios.run(main, autostart: false, files: [("hello.dp", hello)], scene)
}

// Both commands have to print just these errors for the file main.dp, which has these parts. Other
// rules' tests use this too.
pub fn expect_errors(parts: [Text], errors: Str) {
  scenarios.run(main, autostart: false, files: [("main.dp", parts.join("\n"))], () => {
    for command in ["compile", "run"] {
      expect run_command("{command} main.dp")
        == CommandResult { exit_code: 1, stderr: "{errors}\n" }
    }
  })
}

test "a program is compiled or run, from a file or standard input" with scenarios {
  with_tool(() => {
    expect run_command("run hello.dp") == CommandResult { stdout: "hello, you\n" }
    compiled =
      "fn greet(who: Text) -> Text = \"hello, \" ++ who\n\nfn main() -> Text = greet(\"you\")\n"
    expect run_command("compile hello.dp") == CommandResult { stdout: compiled }
    expect run_command("run -", input: compiled) == CommandResult { stdout: "hello, you\n" }
  })
}

test "a rejected program exits with 1, and the message says where" with scenarios {
  with_tool(() => {
    for (input, stderr) in [
      ("type A = B\nfn main() -> Text =\n  B", "-:3:3: error: expected Text, but found A\n"),
      ("fn main() -> Int = 1", "-:1:4: error: main has to be declared as `fn main() -> Text`\n"),
      (
        `fn main(x: Text) -> Text = x`,
        "-:1:4: error: main has to be declared as `fn main() -> Text`\n",
      ),
      ("", "-: error: the program has no `fn main() -> Text`\n"),
      (`fn mainly() -> Text = ""`, "-: error: the program has no `fn main() -> Text`\n"),
    ] {
      expect run_command("compile -", input) == CommandResult { exit_code: 1, stderr }
    }
  })
}

test "the other exit codes" with scenarios {
  with_tool(() => {
    expect run_command("run x")
      == CommandResult { exit_code: 2, stderr: "dictpass: \"x\": no such file or folder\n" }
    expect run_command("run -", input: [0xff])
      == CommandResult { exit_code: 2, stderr: "dictpass: - isn't UTF-8\n" }
    expect run_command("").exit_code == 2
    expect run_command("--help").stdout.contains("usage")
    expect run_command("run -", input: "fn main() -> Text = int_to_text(1 / 0)")
      == CommandResult { exit_code: 4, stderr: "-:1:35: error: division by zero\n" }
  })
}

test "a run that fails in a method is reported there, before a later operand fails" with scenarios {
  input = `
    interface Half[a] { fn part(x: a, n: Int) -> Int }
    fn main() -> Text = int_to_text(add(part(7, 0), 9223372036854775807 + 1))
    fn add(x: Int, y: Int) -> Int = x + y
    impl Half[Int] {
      fn part(x: Int, n: Int) -> Int = x / n
    }
    `
  with_tool(() => {
    expect run_command("run -", input)
      == CommandResult { exit_code: 4, stderr: "-:5:38: error: division by zero\n" }
  })
}

test "a reader that goes away ends the tool with 141" with scenarios {
  with_tool(() => {
    process = start_command("compile hello.dp")
    process.close_output()
    expect process.wait_for_exit(1m) == 141
  })
}

const readme: [u8] = embed "../README.md"
const show: [u8] = embed "../examples/show.dp"

// Whether README.md has this text as a block of code.
fn is_in_readme(text: Str) -> Bool {
  block = text.lines().map(line => if line.is_empty() { Text("\n") } else { "    {line}\n" })
  readme.contains("\n{block.join("")}\n")
}

test "the README's first program runs as shown" with scenarios {
  input = show.utf8_lossy()
  with_tool(() => {
    compiled = run_command("compile -", input).stdout
    printed = run_command("run -", input).stdout
    error = run_command("run -", input: input.replace("1, 2", "True")).stderr
    expect is_in_readme(input)
    expect is_in_readme("$ tmp/main run examples/show.dp\n{printed}")
    expect is_in_readme("$ tmp/main compile examples/show.dp\n{compiled}")
    expect is_in_readme("$ sed 's/1, 2/True/' examples/show.dp | tmp/main run -\n{error}")
    expect run_command("run -", input: compiled) == CommandResult { stdout: printed }
  })
}

const in_order: [u8] = embed "../examples/in_order.dp"
const in_order_compiled: [u8] = embed "../examples/in_order.compiled.dp"
const shapes: [u8] = embed "../examples/shapes.dp"

test "the compiled program explains how each record was derived" with scenarios {
  with_tool(() => {
    expect run_command("compile -", input: in_order)
      == CommandResult { stdout: in_order_compiled.utf8_lossy() }
    expect run_command("run -", input: in_order_compiled) == CommandResult { stdout: "in order\n" }
  })
}

test "the larger example prints the same before and after it's compiled" with scenarios {
  stdout = `
    [some square 2, none, some 3 by 4]
    [(1, "cy"), (2, "al"), (2, "bo")]
    [[1, 2, 3], []]

    `
  with_tool(() => {
    expect run_command("run -", input: shapes) == CommandResult { stdout }
    expect run_command("run -", input: run_command("compile -", input: shapes).stdout)
      == CommandResult { stdout }
  })
}

test "a missing requirement is reported at the call" with scenarios {
  stderr = `
    -:30:23: error: missing requirement Eq[Bool]
      equal needs Eq[List[Bool]]
      impl Eq[List[a]] applies, but needs Eq[Bool]

    `
  with_tool(() => {
    input = concat([in_order, "fn broken() -> Bool = equal([True], [])"])
    expect run_command("compile -", input) == CommandResult { exit_code: 1, stderr }
  })
}

test "a byte order mark takes no column, and only the file's first is skipped" with scenarios {
  with_tool(() => {
    for (input, stderr) in [
      ("\u{feff}fn main() -> Text = 1", "-:1:21: error: expected Text, but found Int\n"),
      ("\u{feff}\u{feff}{hello}", "-:1:1: error: this character isn't part of the language\n"),
      ("# one\n\u{feff}{hello}", "-:2:1: error: this character isn't part of the language\n"),
    ] {
      expect run_command("compile -", input) == CommandResult { exit_code: 1, stderr }
    }
  })
}

test "a join of over 1,000,000,000 bytes ends the run at its operator" with scenarios {
  grow = "fn grow(n: Int, t: Text) -> Text = if n == 0 then t else grow(n - 1, t ++ t)"
  with_tool(() => {
    input = "{grow}\nfn main() -> Text = let t = grow(30, \"x\") in \"ok\""
    expect run_command("run -", input)
      == CommandResult { exit_code: 4, stderr: "-:1:72: error: the text is too long\n" }
  })
}
