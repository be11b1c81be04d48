// Runs the command, and chooses its exit code.
import io
import system { Setting }
import ./answer { find }
import ./mistakes { Mistake }
import ./options { HelpRequest, Options }
import ./report
import ./search
import ./verdict

// No search is asked for more than 100 patterns, and no more are printed.
claim before search.find(question: question) { question.wanted <= 100 }
claim before report.patterns(answer: answer) { answer.findings.best.size <= 100 }

// No listed pattern puts a spoke in a hole that the options say is broken.
claim before report.patterns(wheel: wheel) { Options.wheel returned wheel }

claim before report.patterns(wheel: wheel, answer: answer) {
  every found in answer.findings.best {
    every spoke in found.pattern.spokes { not wheel.broken.has(spoke.rim_hole) }
  }
}

// Nothing is printed in any other way, so lost output always gets its exit code.
claim never uses Console except [print]
claim never uses Stdout except [print]

// Returns the exit code.
fn print(text: Str) -> u8 {
  claim if result == 0 { io.with_stdout returned _ } else { result == 3 }

  io.with_stdout(add => add(text)) catch e {
    return io.report(3, "lace: the output is incomplete: {e}")
  }

  0
}

// Returns the exit code, unless there's a mistake or a request for help.
fn run(arguments: [Setting]) -> u8 {
  options = Options.read(arguments)
  supply = options.supply(arguments)
  question = options.question()
  answer = find(question, supply, search.usual_effort(question.wheel))
  if verdict.refusal(question.wheel, answer) is some(refusal) {
    reason = report.why_none(question.wheel, question.limits, refusal)
    return io.report(1, "lace: {system.unquoted_line(reason)}")
  }

  print(report.patterns(question.wheel, question.limits, answer, options.sizes()))
}

pub fn main() -> u8 {
  run(Env.args()) catch e {
    match e {
      HelpRequest { text } => print(text)
      Mistake(mistake) => io.report(2, "lace: {mistake} (see --help)")
    }
  }
}
