import cli
import io
import system
import time
import ./analysis
import ./births
import ./fit { TrialCount }
import ./leave_out { Refusal }
import ./parse { Mistake }
import ./proposals
import ./puzzle { Year }
import ./report

// With fewer, a distant placement may share nothing in any trial, and rank below a worse one.
type EnoughTrials = Int where 4000 <= it <= 1 << 32, "has to be from 4000 to 4294967296"

// Ranks where an unplaced DNA match could belong in a family tree.
data Options {
  file: cli.FileOrDash,  // the tree, the shared amounts and the placements
  trials: EnoughTrials = 200_000,  // how many inheritances to simulate
  seed: Int = 1,  // the same seed gives the same report
  year: Year?,  // nobody was born after this year, which is otherwise the clock's, in UTC
  without: List<Text>,  // leave out this person's amount
}

Options is cli.Cli {
  file as "FILE",
  trials as "--trials N",
  seed as "--seed N",
  year as "--year N",
  without as "--without NAME"
}

fn answer(input: [u8], without: [Text], seed: Int, trials: TrialCount, this_year: Year) -> Text {
  // The proposals depend on who shares DNA, so they're made from the amounts that are left.
  claim before analysis.analyze(analyzed, _, _, _) {
    last leave_out.amounts_of returned left
      and last proposals.added_to(before_proposals) returned listed
      and identical(before_proposals, left)
      and identical(analyzed, listed)
  }

  text = input.utf8() else fail Mistake { line: none, message: "the file isn't UTF-8 text" }
  written = parse.puzzle_from(text)
  if births.tree_conflict(written.people, this_year) is some(reason) {
    fail Mistake { line: none, message: "the tree's own years are impossible: {reason}" }
  }

  given = proposals.added_to(leave_out.amounts_of(without, written))
  report.text_of(given, analysis.analyze(given, seed, trials, this_year), seed, trials)
}

fn mistake_text(mistake: Mistake) -> Text {
  if mistake.line is some(line) { "line {line}: {mistake.message}" } else { mistake.message }
}

fn refusal_text(refusal: Refusal) -> Text {
  match refusal {
    :no_amount_for(names) =>
      "--without: nobody in the tree named '{names.join("' or '")}' has a 'shares' amount"
    :none_left => "--without can't leave out every amount"
  }
}

fn clock_year() -> Year {
  Year.of(time.date(Clock.now()).year) else panic("the clock is past the year 0")
}

fn report_error(exit_code: u8, message: Str) -> u8 {
  io.report(exit_code, "cousin: {system.unquoted_line(message)}")
}

fn main() -> u8 {
  options = cli.read<Options>("cousin") catch e { return cli.report(e) }
  input = io.reader_or_stdin(options.file.path()).read_all() catch e {
    return report_error(2, "{e}")
  }

  output = answer(
    input,
    options.without,
    options.seed,
    options.trials,
    options.year else clock_year(),
  ) catch e {
    return match e {
      Mistake(mistake) => report_error(1, mistake_text(mistake))
      Refusal(refusal) => report_error(2, refusal_text(refusal))
    }
  }

  io.with_stdout(add => add(output)) catch e { return report_error(3, "output was lost: {e}") }
  0
}
