import cli
import io
import ./legacy { Legacy }
import ./report

// Converts raw counts exactly, and finds where the old conversions go wrong.
type Command =
  | list  // list the recipes

Command is cli.Cli

fn run(command: Command) {
  match command {
    :list => io.write_stdout(report.recipe_table(Legacy.recipes()))
  }
}

fn main() -> u8 {
  command = cli.read<Command>("rescale") catch e { return cli.report(e) }
  run(command) catch e { return io.report(2, "rescale: {e}") }
  0
}
