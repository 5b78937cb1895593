// The command line. It exits with 1 if a boast was refused, with 2 for a wrong option or input that
// can't be read, and with 3 if output was lost.
import cli
import io
import printf
import ./boast
import ./contest { Contest }
import ./explanation
import ./hearing
import ./input { Input }
import ./invention
import ./report

// Judges biggest-number boasts.
data Options { command: Command }

type Command =
  | rank(file: cli.File?, Rank)  // rank the boasts in a file, or on standard input
  | explain(boast: cli.AnyText)  // look closely at one boast
  | invent(count: Size, Invent)  // make up a tournament of boasts

data Rank {
  top: Size?,  // list only the first N contestants and the first N refusals
  tsv: Bool,   // print tab-separated rows, with each boast's two words
}

data Invent {
  seed: u64 = 1,  // each seed gives a different tournament
}

Options is cli.Cli { command as "COMMAND" }
Rank is cli.Cli { top as "--top N" }
Invent is cli.Cli { seed as "--seed N" }

type Verdicts = all_judged | some_refused

fn rank(contest: Contest, options: Rank, add: fn([u8]) fails io.Error) -> Verdicts {
  top = options.top else max(contest.ranked_count, contest.refused.size)
  if options.tsv { report.tabulate(contest, top, add) } else { report.announce(contest, top, add) }
  if contest.refused.is_empty() { :all_judged } else { :some_refused }
}

fn explain(text: Str, add: fn([u8]) fails io.Error) -> Verdicts {
  worth = boast.evaluate(text, none) catch refusal {
    add("Refused. {printf.replace_control_chars(refusal.text())}\n")
    return :some_refused
  }

  add(explanation.explain(worth))
  :all_judged
}

// Runs a command that prints, and returns its exit code.
fn print_with(command: fn(fn([u8]) fails io.Error) -> Verdicts fails io.Error) -> u8 {
  var verdicts = Verdicts.all_judged
  io.with_stdout(add => verdicts = command(add)) catch e {
    return io.report(3, "referee: the output is incomplete: {e}")
  }

  if verdicts is :all_judged { 0 } else { 1 }
}

fn main() -> u8 {
  options = cli.read<Options>("referee") catch e { return cli.report(e) }
  match options.command {
    :rank(file, choices) => {
      contest = hearing.hear(Input.open(file?.path())) catch e {
        return io.report(2, "referee: {e}")
      }

      print_with(add => rank(contest, choices, add))
    }
    :explain(text) => print_with(add => explain(text.text(), add))
    :invent(count, choices) => print_with(add => {
      invention.invent(count, choices.seed, add)
      :all_judged
    })
  }
}
