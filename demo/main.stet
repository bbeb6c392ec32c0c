// A program that uses the package. Two workers share a log, and each line should start with the
// next step of one of their scripts.

import untangle { Outcome, Owner, Partial }

const names: List<Text> = ["backup", "mailer"]

const scripts: List<List<Text>> = [
  ["connected", "copied", "closed"],
  ["connected", "rendered", "sent", "closed"],
]

fn name_of(owner: Owner) -> Text {
  match owner {
    :source(source) => names[source]
    :stray => "nobody"
  }
}

fn print_owners(log: [Str], candidates: [List<Owner>]) {
  for index, line in log {
    Console.print("  {line.pad_end(18)}{candidates[index].map(name_of).join(" or ")}")
  }
}

fn print_next_steps(partial: Partial) {
  for source, done in partial.steps_done {
    if scripts[source].get(done) is some(step) {
      Console.print("  {names[source]} had yet to log \"{step}\"")
    }
  }
}

fn report(log: [Str]) {
  match untangle.attribute(log, scripts, (line, step) => line.starts_with(step), max_strays: 1) {
    :complete(found) => {
      Console.print("Both workers followed their scripts:")
      print_owners(log, found.candidates)
    }
    :mismatch(index, before) => {
      Console.print("Nothing explains line {index + 1}, \"{log[index]}\":")
      print_next_steps(before)
    }
    :ended_early(partial) => {
      Console.print("The log ends too soon:")
      print_next_steps(partial)
    }
    :unsettled(_) => Console.print("Both followed their scripts, but it's unclear who wrote what.")
    :out_of_budget => Console.print("The log is too tangled to check.")
  }
}

// This log may have lost a line, and the workers may still be running.
fn report_damaged(log: [Str]) {
  finding = untangle.reconstruct(
    log,
    scripts,
    (line, step) => line.starts_with(step),
    max_strays: 1,
    max_lost: 1,
    may_be_unfinished: true,
  )

  :complete(found) = finding else return Console.print("The log is too damaged to read.")
  Console.print("The log is damaged:")
  print_owners(log, found.candidates)
  for id in found.certainly_lost() {
    Console.print("  {names[id.source]} lost \"{scripts[id.source][id.step]}\"")
  }
}

fn main() {
  report([
    "connected",
    "connected",
    "copied 12 files",
    "clock adjusted",
    "closed",
    "rendered 3 mails",
    "sent 3 mails",
    "closed",
  ])

  report(["connected", "clock adjusted", "connected", "sent 3 mails", "rendered 3 mails"])
  report(["connected", "connected", "copied 12 files", "closed", "rendered 3 mails"])
  report_damaged(["connected", "connected", "sent 3 mails", "closed", "copied 12 files"])
}
