// What `history` and `checkpoints` show, and how a checkpoint's name is escaped.
import exec { Script }
import server/scenarios { run_command, write_file }
import /src/main { with_shelf }
import ./helpers { start_claim }
import ./printed { explored }
import ./programs { sim }

with scenarios

test "the history goes back through inputs that have been replaced" {
  with_shelf(["ab--", "z", "abc", "a"], () => {
    _ = run_command("s offer {sim} ab-- z")
    _ = run_command("s offer {sim} --parent 1 abc")
    _ = run_command("s offer {sim} --name bo --parent 3 a")
    expect run_command("s history").stdout.lines().size == 5
    expect run_command("s history 4").stdout.lines() == [
      "input  parent  bytes  found     holds  tester",
      "    1       -      4      2  replaced  ann",
      "    3       1      3      1         2  ann",
      "    4       3      1      0         1  bo",
    ]
  })
}

test "every tester's runs are counted, even those that gain nothing" {
  with_shelf(["ab--", "aa", "a---"], () => {
    _ = run_command("s offer {sim} ab-- aa")
    _ = run_command("s offer {sim} a---")
    expect run_command("s checkpoints").stdout.lines() == [
      "runs  claims  first  holder  bytes  checkpoint",
      "   1       0      1       1      4  b",
      "   3       0      1       2      2  a",
    ]

    write_file("s/tallies", "junk")
    expect run_command("s checkpoints").stderr.contains("tallies can't be read, so delete it")
  })
}

test "names that differ only in a control character print differently" {
  with_shelf(["odd"], () => {
    Exec.register("odd", Script { steps: [:stdout("x\u{1}y\nx\u{2}y\n\\bus[0]\nr\u{202e}l\n")] })
    Exec.register("quick", Script {})
    expect run_command("s offer --run odd odd").stdout == "odd: admitted as 1\n"
    expect run_command("s checkpoints").stdout.lines() == [
      "runs  claims  first  holder  bytes  checkpoint",
      `   1       0      1       1      3  x\u{1}y`,
      `   1       0      1       1      3  x\u{2}y`,
      `   1       0      1       1      3  \bus[0]`,
      `   1       0      1       1      3  r\u{202e}l`,
    ]

    result = run_command("s check --run quick")
    expect result.exit_code == 1
      and result.stdout.lines() == [
        `input 1: didn't reach x\u{1}y`,
        `input 1: didn't reach x\u{2}y`,
        `input 1: didn't reach \bus[0]`,
        `input 1: didn't reach r\u{202e}l`,
      ]

    // A tester's name isn't a checkpoint's, so it isn't escaped.
    _ = start_claim("a\u{1}n")
    expect explored() == ["a\u{fffd}n 1 " + `x\u{1}y`]
  })
}

// Reads a name back from the way that it's shown.
fn unescaped(shown: Str) -> Text {
  (before, some(rest)) = shown.cut_text(`\u{`) else return shown
  (digits, some(after)) = rest.cut('}') else panic("an escape isn't closed")
  code = digits.parse_digits(16) else panic("an escape isn't in hex")
  expect digits == code.hex(1)
  char = Char.of(u32(code)) else panic("an escape isn't a character")
  expect char.is_unsafe_to_print()
  "{before}{char}{unescaped(after)}"
}

test "whatever characters a name has, it's safe to show and can be read back" {
  run_as_written()
  (from, to) = each((1, 0x3000), (0xfe00, 0x10100), (0x10fe00, 0x110000))
  var names = List<Text>()
  for code in from..to {
    if Char.of(u32(code)) is some(char) and char != '\n' { names.push("<{char}\\{char}>") }
  }

  with_shelf(["odd"], () => {
    Exec.register("odd", Script { steps: [:stdout(names.join("\n"))] })
    Exec.register("quick", Script {})
    _ = run_command("s offer --run odd odd")
    (command, headings) = each(("checkpoints", 1), ("check --run quick", 0))
    output = run_command("s {command}").stdout
    rows = output.lines()[headings..]
    expect rows.size == names.size
    for index, row in rows {
      expect not row.char_list().any(char => char.is_unsafe_to_print())
      expect unescaped(row).ends_with(" {names[index]}")
    }
  })
}
