// A program that uses the package. It prints the register for a folder of claims, and exits with 1
// if any of them couldn't be decided.
import cli
import grants
import time { Date }
import waivers

// Decides the surrender charge waivers in a folder of claim records.
data Options {
  folder: cli.File,
  as_of: Date?,  // the date to decide as of, if not today in UTC
}

Options is cli.Cli { folder as "FOLDER" }

fn main() -> u8 {
  options = cli.read<Options>("register") catch e { return cli.report(e) }
  as_of = options.as_of else time.date(Clock.now())
  register = waivers.decide_folder(grants.readable(options.folder.path()), as_of)
  for entry in register {
    Console.print("{entry}")
    if entry.outcome is :decided(decision) {
      for answer in decision.answers { Console.print("  {answer}") }
    }
  }

  if register.all(entry => entry.outcome is :decided(_)) { 0 } else { 1 }
}
