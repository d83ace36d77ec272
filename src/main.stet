// recount JOB --rate PRICE [--memory FILE]
import cli
import io
import ./comparison
import ./old_module { Rate }
import ./report
import ./sentences { Sentence }

// Prices a translation job by the old word count and the new one, and shows which sentences moved
// to a different rate. Each file is UTF-8 text with one sentence on each line.
data Options {
  job: cli.File,
  rate: Rate,         // the full price of one word, such as 0.12
  memory: cli.File?,  // the sentences that have been translated already
}

Options is cli.Cli {
  job as "JOB", rate as "--rate PRICE", memory as "--memory FILE"
}

fn read_sentences(file: cli.File) -> List<Sentence> {
  text = io.read_text(file.path())

  // UTF-16 and UTF-32 can pass for UTF-8, but have a zero byte in each space and line end.
  if text.has(0) { fail io.error(file.path(), :not_utf8) }
  sentences.parse(text)
}

spec fn was_read(file: cli.File, found: [Sentence]) -> Bool {
  any io.read_text(path, _) returned text {
    path == file.path() and not text.has(0) and sentences.parse(text) == found
  }
}

fn run(options: Options) {
  // It prints just the report that compares the files that were named, at the rate that was given.
  claim if succeeds {
    any comparison.compare(_, _, rate) returned compared {
      rate == options.rate
        and was_read(options.job, compared.job)
        and (if options.memory is some(file) {
          was_read(file, compared.memory)
        } else {
          compared.memory.is_empty()
        })
        and io.printed() == report.text(compared).bytes
    }
  }

  job = read_sentences(options.job)
  memory = if options.memory is some(file) { read_sentences(file) } else { [] }
  io.write_stdout(report.text(comparison.compare(memory, job, options.rate)))
}

fn main() -> u8 {
  options = cli.read<Options>("recount") catch e { return cli.report(e) }
  run(options) catch e {
    return match e {
      old_module.Problem(problem) => io.report(1, "recount: {problem.message}")
      io.Error(reason) => io.report(2, "recount: {reason}")
    }
  }

  0
}
