// The command that drives the library. Only this module reads files or prints.
import cli
import io
import json
import system
import ./advice { Adviser, Needs }
import ./comparison { Scope, UnknownToVersion }
import ./menu { Menu }
import ./profile
import ./report

// Derives allergen and dietary labels from a kitchen's recipes.
type Command =
  | check(kitchen: cli.File)                  // look for mistakes in a kitchen's file
  | labels(kitchen: cli.File, LabelsOptions)  // print each dish's labels and warnings
  | advise(kitchen: cli.File, AdviseOptions)  // print what the kitchen could offer a diner
  // print what a change did to the menu
  | compare(old_file: cli.File, new_file: cli.File, CompareOptions)

data LabelsOptions {
  dishes: List<Text>,  // only this dish
  json: Bool,          // print JSON
}

data AdviseOptions {
  avoid: List<Text>,   // the diner can't have this, even as traces
  labels: List<Text>,  // the plate has to earn this label
  clean: List<Text>,   // the cook will clean this first, or take a fresh one
  dishes: List<Text>,  // only this dish
  json: Bool,          // print JSON
} where not (avoid.is_empty() and labels.is_empty()), "give at least one --avoid or --label"

data CompareOptions {
  avoid: List<Text>,   // compare only the offers for a diner who can't have this
  labels: List<Text>,  // compare only the offers for a diner who needs this label
  clean: List<Text>,   // compare the offers that are made after cleaning this
  dishes: List<Text>,  // only this dish
  json: Bool,          // print JSON
}

Command is cli.Cli

AdviseOptions is cli.Cli {
  avoid as "--avoid NAME",
  labels as "--label NAME",
  clean as "--clean EQUIPMENT",
  dishes as "--dish NAME"
}

LabelsOptions is cli.Cli { dishes as "--dish NAME" }

CompareOptions is cli.Cli {
  avoid as "--avoid NAME",
  labels as "--label NAME",
  clean as "--clean EQUIPMENT",
  dishes as "--dish NAME"
}

// A command that reads two files has to say which one it's refusing.
data Refusal { exit_code: u8, file: Text, reason: Text }

fn read_menu(file: cli.File) -> Menu { menu.parse(io.read(file.path())) }

fn chosen_dishes(menu: Menu, named: [Text]) -> [Text] {
  if named.is_empty() { menu.kitchen.dishes } else { named }
}

fn labels(menu: Menu, options: LabelsOptions) -> Text {
  profiles = chosen_dishes(menu, options.dishes).map(dish => profile.of(menu, dish))
  if options.json { return json.encode(profiles) + "\n" }
  profiles.map(each => report.profile_text(menu.kitchen, each)).join("\n")
}

fn advise(menu: Menu, options: AdviseOptions) -> Text {
  adviser = Adviser(menu, Needs { avoid: options.avoid, labels: options.labels }, options.clean)
  answers = chosen_dishes(menu, options.dishes).map(dish => adviser.advise(dish))
  if options.json { return json.encode(answers) + "\n" }
  report.cleaning_text(adviser.cleaned)
    + answers.map(each => report.advice_text(menu.kitchen, each)).join("")
}

fn parse_version(file: cli.File, source: [u8]) -> Menu {
  menu.parse(source) catch e {
    fail Refusal { exit_code: 1, file: file.text(), reason: "{e}" }
  }
}

fn compare(old_file: cli.File, new_file: cli.File, options: CompareOptions) -> Text {
  old_source = io.read(old_file.path())
  new_source = io.read(new_file.path())
  before = parse_version(old_file, old_source)
  after = parse_version(new_file, new_source)

  needs = Needs { avoid: options.avoid, labels: options.labels }
  diner: Needs? = if needs == Needs {} { none } else { needs }
  scope = Scope { dishes: options.dishes, diner, clean: options.clean }
  found = comparison.of(before, after, scope) catch UnknownToVersion(unknown) {
    file = if unknown.version is :before { old_file } else { new_file }
    fail Refusal { exit_code: 2, file: file.text(), reason: "{unknown.name}" }
  }

  if options.json { return json.encode(found) + "\n" }
  report.cleaning_text(after.kitchen.equipment_among(options.clean))
    + report.comparison_text(after.kitchen, found)
}

fn run(command: Command) -> Text {
  match command {
    :check(file) => "ok: {read_menu(file).kitchen.dishes.size.with_noun("dish", "dishes")}\n"
    :labels(file, options) => labels(read_menu(file), options)
    :advise(file, options) => advise(read_menu(file), options)
    :compare(old_file, new_file, options) => compare(old_file, new_file, options)
  }
}

fn report_error(exit_code: u8, message: Str) -> u8 {
  io.report(exit_code, "allergens: {system.unquoted_line(message)}")
}

// All standard output goes through here, so that losing it always gives the same exit code.
fn print(output: Str) -> u8 {
  io.write_stdout(output) catch e { return report_error(3, "the output is incomplete: {e}") }

  0
}

fn main() -> u8 {
  command = cli.read<Command>("allergens", prints_help: false) catch e {
    return if e.reason is :help {
      print(e.help.map(line => "{line}\n").join(""))
    } else {
      cli.report(e)
    }
  }

  output = run(command) catch e {
    return match e {
      json.Error(reason) => report_error(1, "{reason}")
      menu.Mistake(mistake) => report_error(1, "{mistake}")
      menu.UnknownName(unknown) => report_error(2, "{unknown}")
      io.Error(reason) => report_error(2, "{reason}")
      Refusal(each) => report_error(each.exit_code, "\"{each.file}\": {each.reason}")
    }
  }

  print(output)
}
