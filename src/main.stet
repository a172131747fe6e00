// trap-ledger LEDGER COMMAND
//
// src/rules has the billing rules, src/storage keeps the files, and src/command drives them both.
import cli
import io
import system
import command/arguments { Arguments }
import command/commands

fn main() -> u8 {
  given = cli.read<Arguments>("trap-ledger", reject_repeats: true) catch e { return cli.report(e) }
  output = commands.run(given.folder.path(), given.command) catch failure {
    return match failure {
      :refused(message) => report_error(1, message)
      :storage_failed(message) => report_error(3, message)
    }
  }

  io.write_stdout(output) catch e {
    return report_error(4, "the output is incomplete: {e.text()}")
  }

  0
}

fn report_error(exit_code: u8, message: Str) -> u8 {
  io.report(exit_code, "trap-ledger: {system.unquoted_line(message)}")
}
