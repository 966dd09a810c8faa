// Decides whether an annuity's surrender charge is waived for nursing confinement or terminal
// illness.
//
//     for entry in waivers.decide_folder(grants.readable("claims"), as_of: today) {
//       Console.print("{entry}")
//     }

pub module

must be proved
must only panic explicitly

import grants
import io
import json
import time { Date }
import ./decision
import ./record

pub type Record = record.Record
pub type Stay = record.Stay
pub type Certification = record.Certification
pub type Months = record.Months
pub type Decision = decision.Decision
pub type Finding = decision.Finding

// One line of the register. A claim is known by the name of its file.
pub data Entry { file: Text, outcome: Outcome }

// A claim whose file is `unreadable` or `invalid` is neither waived nor denied.
pub type Outcome = decided(Decision) | unreadable(io.Error) | invalid(json.Error)

// Decides one claim. Only the days before `as_of` count.
pub fn decide(claim_record: Record, as_of: Date) -> Decision {
  claim result == decision.decide(claim_record, as_of)

  decision.decide(claim_record, as_of)
}

// Decides every claim in the folder, and returns the entries in order of their files' names. Only
// hidden files are passed over. It fails if the folder can't be listed or the task is canceled.
pub fn decide_folder(folder: grants.Readable, as_of: Date) -> List<Entry> fails io.Error
    uses files.read {
  claim if succeeds {
    any grants.Readable.list_names(_, _) returned names {
      result.map(entry => entry.file) == names.filter(name => not name.starts_with("."))
    }
  }

  claim if succeeds {
    every entry in result {
      any decide_file(_, file, date) returned outcome {
        file == entry.file and date == as_of and identical(outcome, entry.outcome)
      }
    }
  }

  files = folder.list_names(".").filter(name => not name.starts_with("."))
  var register = List<Entry>()
  for file in files {
    register.push(Entry { file, outcome: decide_file(folder, file, as_of) })
  }

  register
}

fn decide_file(folder: grants.Readable, file: Str, as_of: Date) -> Outcome fails io.Error {
  // A decision comes from that one file's contents and the date, and from nothing read before.
  claim if succeeds and result is :decided(made) {
    any grants.Readable.read(_, name, _) returned contents {
      name == file and made == decision.decide(record.parse(contents), as_of)
    }
  }

  contents = folder.read(file) catch e {
    // A cancel isn't this file's fault, and would fail every later read too.
    if e.reason is :canceled { fail e }
    return :unreadable(e)
  }

  parsed = record.parse(contents) catch e { return :invalid(e) }
  :decided(decision.decide(parsed, as_of))
}

Entry is Shown {
  fn text(self) -> Text {
    // A line break in a name could otherwise pass for another claim's line.
    name = if @file.chars.any(c => c.is_unsafe_to_print()) { json.quote(@file) } else { @file }
    match @outcome {
      :decided(made) => "{name}: {made}"
      :unreadable(error) => "{name}: Not decided. The file can't be read: {error}"
      :invalid(error) => "{name}: Not decided. The record isn't valid: {error}"
    }
  }
}
