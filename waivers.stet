// Decides whether an annuity's surrender charge is waived for nursing confinement or terminal
// illness.
//
//     for entry in waivers.decide_folder(grants.readable("claims"), as_of: today) {
//       Console.print("{entry}")
//     }

pub module

must be proved
must not panic

import grants
import io
import json
import time { Date }
import ./answers
import ./decision
import ./free_days
import ./record { is_written_as }

pub type Record = record.Record
pub type Stay = record.Stay
pub type Certification = record.Certification
pub type Renewal = record.Renewal
pub type Months = record.Months
pub type Withdrawal = record.Withdrawal
pub type Cents = record.Cents
pub type Decision = decision.Decision
pub type Finding = decision.Finding
pub type FreePeriod = free_days.FreePeriod
pub type Ground = free_days.Ground
pub type Answer = answers.Answer
pub type Ruling = answers.Ruling
pub type Totals = answers.Totals
pub type TotalCents = answers.TotalCents

// One line of the register. A claim is known by the name of its file.
pub data Entry { file: Text, outcome: Outcome }

// A claim whose file is `unreadable` or `invalid` is neither waived nor denied.
pub type Outcome = decided(Decision) | unreadable(io.Error) | invalid(json.Error)

// This is 64 MiB, which holds a million stays.
pub const default_max_file_bytes = 64 << 20

// Decides one claim. Only the days before `as_of` count toward the 90, and a withdrawal after it is
// pending.
pub fn decide(claim_record: Record, as_of: Date) -> Decision {
  claim result == decision.decide(claim_record, as_of)

  decision.decide(claim_record, as_of)
}

// Decides every claim in the folder, and returns the entries in order of their files' names. Only
// hidden files are passed over, and a file larger than `max_file_bytes` is unreadable. It fails if
// the folder can't be listed or the task is canceled.
pub fn decide_folder(
  folder: grants.Readable,
  as_of: Date,
  max_file_bytes: Size = default_max_file_bytes,
) -> List<Entry> fails io.Error uses files.read {
  claim if succeeds {
    any grants.Readable.list_names(_, listed) returned names {
      listed == "."
        and is_permutation(
          result.map(entry => entry.file),
          names.filter(name => not name.starts_with(".")),
        )
    }
  }

  claim if succeeds {
    every i in 1..result.size { result[i - 1].file <= result[i].file }
  }

  claim if succeeds {
    every entry in result {
      is_outcome_of_reading(entry.file, entry.outcome, as_of, max_file_bytes)
    }
  }

  // No file can fail the call, whatever is wrong with it.
  claim if fails {
    grants.Readable.list_names failed _
      or grants.Readable.read failed io.Error { reason: :canceled, .. }
  }

  // Nor can a huge one use up the memory, since files are only ever read with the limit.
  claim before grants.Readable.read(_, _, limit) { limit <= max_file_bytes }
  claim never uses files except [grants.Readable.list_names, grants.Readable.read]

  // `list_names` makes no claim about its order, so the names are sorted here.
  files = folder.list_names(".").filter(name => not name.starts_with(".")).sorted()
  var register = List<Entry>()
  for file in files {
    register.push(Entry { file, outcome: decide_file(folder, file, as_of, max_file_bytes) })
  }

  register
}

fn decide_file(folder: grants.Readable, file: Str, as_of: Date, max_bytes: Size) -> Outcome
    fails io.Error {
  claim if succeeds { is_outcome_of_reading(file, result, as_of, max_bytes) }
  claim if fails {
    grants.Readable.read failed io.Error { reason: :canceled, .. }
  }

  contents = folder.read(file, max_bytes) catch e {
    // A cancel isn't this file's fault, and would fail every later read too.
    if e.reason is :canceled { fail e }
    return :unreadable(e)
  }

  parsed = record.parse(contents) catch e { return :invalid(e) }
  :decided(decision.decide(parsed, as_of))
}

Entry is Shown {
  fn text(self) -> Text {
    claim result.starts_with(printed_name(@file) + ": " + verdict_of(@outcome))

    // A person takes what follows the first colon for the verdict, unless quotes warn them.
    claim result.starts_with(`"`)
      or not @file.has(':') and result.starts_with(@file + ": " + verdict_of(@outcome))

    name = printed_name(@file)
    match @outcome {
      :decided(made) => "{name}: {made}"
      :unreadable(error) => "{name}: Not decided. The file can't be read: {error}"
      :invalid(error) => "{name}: Not decided. The record isn't valid: {error}"
    }
  }
}

// A name is printed as a JSON string if it could otherwise pass for a verdict, for another claim's
// line, for an indented answer, or for another name that was quoted. Any character outside ASCII
// might be a look-alike.
fn printed_name(file: Str) -> Text {
  claim result.starts_with(`"`) or result == file and not file.has(':')

  could_mislead = file.has(':')
    or file.starts_with(`"`)
    or file.starts_with(" ")
    or file.chars.any(c => c is not ' '..='~')
  if not could_mislead { return file }

  // `json.quote` leaves line separators and marks of direction as they are.
  parts = json.quote(file).chars.map(c => if c.is_unsafe_to_print() { escaped(c) } else { "{c}" })
  prove parts[0] == `"`
  prove parts.join("") == parts[0] + parts[1..].join("")
  parts.join("")
}

fn escaped(c: Char) -> Text {
  "{c}".to_utf16().map(unit => "\\u{Int(unit).hex(4)}").join("")
}

// The rules, for claims.

spec fn verdict_of(outcome: Outcome) -> [u8] {
  match outcome {
    :decided(made) => if made.is_waived { "Waived." } else { "Denied." }
    :unreadable(_) | :invalid(_) => "Not decided."
  }
}

// A file's outcome comes from reading that file and from the date, and from nothing read before.
spec fn is_outcome_of_reading(file: Str, outcome: Outcome, as_of: Date, max_bytes: Size) -> Bool {
  match outcome {
    :decided(made) => any grants.Readable.read(_, name, _) returned contents {
      name == file and any written: Record {
        is_written_as(written, contents) and made == decision.decide(written, as_of)
      }
    }
    :invalid(_) => any grants.Readable.read(_, name, _) returned contents {
      name == file and every written: Record { not is_written_as(written, contents) }
    }
    :unreadable(_) => any grants.Readable.read(_, name, limit) failed error {
      name == file and limit == max_bytes and error.reason is not :canceled
    }
  }
}
