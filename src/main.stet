// The command that drives the library. Only this module reads files or prints.
import cli
import io
import json
import system
import ./menu { Menu }

// Derives allergen and dietary labels from a kitchen's recipes.
type Command =
  | check(kitchen: cli.File)  // look for mistakes in a kitchen's file

Command is cli.Cli

fn read_menu(file: cli.File) -> Menu { menu.parse(io.read(file.path())) }

fn run(command: Command) -> Text {
  match command {
    :check(file) => "ok: {read_menu(file).kitchen.dishes.size.with_noun("dish", "dishes")}\n"
  }
}

fn report_error(exit_code: u8, message: Str) -> u8 {
  io.report(exit_code, "allergens: {system.unquoted_line(message)}")
}

fn main() -> u8 {
  command = cli.read<Command>("allergens") catch e { return cli.report(e) }
  output = run(command) catch e {
    return match e {
      json.Error(reason) => report_error(1, "{reason}")
      menu.Mistake(mistake) => report_error(1, "{mistake}")
      io.Error(reason) => report_error(2, "{reason}")
    }
  }

  io.with_stdout(print => print(output)) catch e {
    return report_error(3, "the output is incomplete: {e}")
  }

  0
}
