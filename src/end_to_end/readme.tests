// README.md's examples, which all use one ledger.
import server/scenarios { run_command, write_file }
import ../main { with_ledger }

const readme: [u8] = embed "../../README.md"

test "README.md's examples run as they're shown" with scenarios {
  with_ledger([], () => {
    for block in readme.utf8_lossy().split_text("```console\n").list()[1..] {
      for step in block.cut_text("```").0.split_text("$ ").list()[1..] {
        (typed, rest) = step.cut('\n')
        shown = rest else panic("each line is ended")
        if typed.strip_prefix("cat ") is some(file) {
          write_file(file, shown)
        } else {
          ran = run_command(typed.trim_prefix("trap-ledger "))
          expect (ran.exit_code, ran.stderr + ran.stdout) == (0, Text(shown))
        }
      }
    }
  })
}
