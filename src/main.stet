// recount JOB --rate PRICE [--memory FILE]
import cli
import io
import system
import ./comparison
import ./documents
import ./old_module { Rate }
import ./report
import ./sentences { Sentence }
import ./xliff

// Prices a translation job by the old word count and the new one, and shows which sentences moved
// to a different rate. The job is XLIFF, or UTF-8 text with one sentence on each line.
data Options {
  job: cli.File,
  rate: Rate,         // the full price of one word, such as 0.12
  memory: cli.File?,  // the sentences that have been translated already
}

Options is cli.Cli {
  job as "JOB", rate as "--rate PRICE", memory as "--memory FILE"
}

type Format = plain | xliff | tmx

fn format_of(name: Str) -> Format {
  match name.lower_ascii().cut_last('.').1 {
    some("xlf" | "xliff" | "sdlxliff" | "mqxliff") => :xliff
    some("tmx") => :tmx
    else => :plain
  }
}

data Refusal { file: Text, reason: Text }

fn refusal(file: cli.File, reason: Str) -> Refusal { Refusal { file: file.text(), reason } }

fn read_sentences(file: cli.File) -> List<Sentence> {
  text = io.read_text(file.path())

  // UTF-16 and UTF-32 can pass for UTF-8, but have a zero byte in each space and line end.
  if text.has(0) { fail io.error(file.path(), :not_utf8) }
  sentences.parse(text)
}

spec fn was_read(file: cli.File, found: [Sentence]) -> Bool {
  any io.read_text(path, _) returned text {
    path == file.path() and not text.has(0) and sentences.parse(text) == found
  }
}

fn read_job(file: cli.File) -> List<Sentence> {
  match format_of(file.text()) {
    :plain => read_sentences(file)
    :xliff => {
      job = xliff.read(io.read(file.path())) catch documents.Problem(problem) {
        fail refusal(file, problem.message)
      }

      job.billed()
    }
    :tmx => fail refusal(file, "a job can't be TMX")
  }
}

spec fn job_was_read(file: cli.File, found: [Sentence]) -> Bool {
  match format_of(file.text()) {
    :plain => was_read(file, found)
    :xliff => any io.read(path, _) returned bytes {
      path == file.path() and xliff.read(bytes) returns job and job.billed() == found
    }
    :tmx => false
  }
}

fn read_memory(file: cli.File) -> List<Sentence> {
  if format_of(file.text()) is :xliff { fail refusal(file, "a memory can't be XLIFF") }
  read_sentences(file)
}

fn run(options: Options) {
  // It prints just the report that compares the files that were named, at the rate that was given.
  claim if succeeds {
    any comparison.compare(_, _, rate) returned compared {
      rate == options.rate
        and job_was_read(options.job, compared.job)
        and (if options.memory is some(file) {
          was_read(file, compared.memory)
        } else {
          compared.memory.is_empty()
        })
        and io.printed() == report.text(compared).bytes
    }
  }

  job = read_job(options.job)
  memory = if options.memory is some(file) { read_memory(file) } else { [] }
  io.write_stdout(report.text(comparison.compare(memory, job, options.rate)))
}

fn main() -> u8 {
  options = cli.read<Options>("recount") catch e { return cli.report(e) }
  run(options) catch e {
    return match e {
      old_module.Problem(problem) => io.report(1, "recount: {problem.message}")
      Refusal(refused) =>
        io.report(2, "recount: {refused.file}: {system.unquoted_line(refused.reason)}")
      io.Error(reason) => io.report(2, "recount: {reason}")
    }
  }

  0
}
