// The command line. It exits with 1 if a boast was refused, with 2 for a wrong option or input that
// can't be read, and with 3 if output was lost.
import cli
import cores
import io
import printf
import ./boast
import ./explanation
import ./hearing
import ./input { Input }
import ./invention
import ./report { Report }
import ./results { Results }

// Judges biggest-number boasts.
data Options { command: Command }

type Command =
  | rank(file: cli.File?, Rank)  // rank the boasts in a file, or on standard input
  | explain(boast: cli.AnyText)  // look closely at one boast
  | invent(count: Size, Invent)  // make up a tournament of boasts

data Rank {
  top: Size?,    // list only the first N contestants and the first N refusals
  tsv: Bool,     // print tab-separated rows, with each boast's two words
  appeal: Bool,  // settle close calls by counting, copycats and comebacks
}

data Invent {
  seed: u64 = 1,  // each seed gives a different tournament
}

Options is cli.Cli { command as "COMMAND" }
Rank is cli.Cli { top as "--top N" }
Invent is cli.Cli { seed as "--seed N" }

table Verdicts | exit_code: u8 {
  all_judged   | 0
  some_refused | 1
}

fn rank(file: cli.File?, options: Rank) -> u8 {
  results = judge(Input.open(file?.path()), options) catch e { return io.report(2, "referee: {e}") }

  (ranked, refused) = (results.contest.ranked_count(), results.contest.refused.size)
  verdicts = if refused == 0 { Verdicts.all_judged } else { Verdicts.some_refused }
  top = options.top else max(ranked, refused)
  print_report(Report(results, top, if options.tsv { :rows } else { :prose })) catch e {
    return lost_output(e)
  }

  verdicts.exit_code
}

fn judge(input: Input, options: Rank) -> Results {
  if options.appeal { hearing.judge_on_appeal(input) } else { hearing.judge(input, options.top) }
}

// All cores write pieces, and take turns to print them in order.
fn print_report(report: Report) {
  // Starting them takes longer than a short report does.
  if report.is_short() { cores.at_most(1) }
  _ = cores.fold(report.pieces, :in_order, 0, piece => report.write(piece), print_piece)
}

fn print_piece(edit _total: Int, take text: List<u8>) { io.with_stdout(add => add(text)) }

fn explain(text: Str, add: fn([u8]) fails io.Error) -> Verdicts {
  worth = boast.evaluate(text, none) catch refusal {
    add("Refused. {printf.replace_control_chars(refusal.text())}\n")
    return :some_refused
  }

  add(explanation.explain(worth))
  :all_judged
}

// Runs a command that prints, and returns its exit code.
fn print_with(command: fn(fn([u8]) fails io.Error) -> Verdicts fails io.Error) -> u8 {
  var verdicts = Verdicts.all_judged
  io.with_stdout(add => verdicts = command(add)) catch e { return lost_output(e) }
  verdicts.exit_code
}

fn lost_output(e: io.Error) -> u8 { io.report(3, "referee: the output is incomplete: {e}") }

fn main() -> u8 {
  options = cli.read<Options>("referee") catch e { return cli.report(e) }
  match options.command {
    :rank(file, choices) => rank(file, choices)
    :explain(text) => print_with(add => explain(text.text(), add))
    :invent(count, choices) => print_with(add => {
      invention.invent(count, choices.seed, add)
      :all_judged
    })
  }
}
