// recount JOB --rate PRICE [--memory FILE] [--from LANG] [--to LANG] [--split]
import cli
import io
import system
import ./comparison
import ./cutting
import ./documents
import ./formats
import ./languages { Languages }
import ./old_module { Rate }
import ./report
import ./sentences { Sentence }
import ./tmx
import ./xliff

// Prices a translation job by the old word count and the new one, and shows which sentences moved
// to a different rate. The job may be XLIFF, and the memory TMX. Any other file is UTF-8 text with
// one sentence on each line, or with --split, several.
data Options {
  job: cli.File,
  rate: Rate,         // the full price of one word, such as 0.12
  memory: cli.File?,  // the sentences that have been translated already
  source: Text?,      // the language to match in a TMX memory, such as en-US
  target: Text?,      // the language that its entries have to be translated into
  split: Bool,        // cut each line, segment and entry into sentences
}

Options is cli.Cli {
  job as "JOB", rate as "--rate PRICE", memory as "--memory FILE"
  source as "--from LANG", target as "--to LANG"
}

fn Options.languages(self, declared: Languages) -> Languages {
  Languages {
    source: languages.named(@source) else declared.source,
    target: languages.named(@target) else declared.target,
  }
}

data Refusal { file: Text, reason: Text }

fn refusal(file: cli.File, reason: Str) -> Refusal { Refusal { file: file.text(), reason } }

fn read_sentences(file: cli.File) -> List<Sentence> {
  bytes = io.read(file.path())
  match formats.by_content(bytes) {
    :xliff => fail refusal(file, "it's XLIFF, so its name has to end in .xlf")
    :tmx => fail refusal(file, "it's TMX, so its name has to end in .tmx")
    :plain => {}
  }

  text = bytes.utf8() else fail io.error(file.path(), :not_utf8)

  // UTF-16 and UTF-32 can pass for UTF-8, but have a zero byte in each space and line end.
  if text.has(0) { fail io.error(file.path(), :not_utf8) }
  sentences.parse(text)
}

spec fn was_read(file: cli.File, found: [Sentence]) -> Bool {
  any io.read(path, _) returned bytes {
    path == file.path()
      and formats.by_content(bytes) is :plain
      and bytes.utf8() is some(text)
      and not text.has(0)
      and sentences.parse(text) == found
  }
}

data Job { billed: List<Sentence>, languages: Languages }

fn read_job(file: cli.File) -> Job {
  claim if succeeds { job_was_read(file, result) }

  match formats.by_name(file.text()) {
    :plain => Job { billed: read_sentences(file), languages: Languages {} }
    :xliff => {
      job = xliff.read(io.read(file.path())) catch documents.Problem(problem) {
        fail refusal(file, problem.message)
      }

      Job { billed: job.billed(), languages: job.languages }
    }
    :tmx => fail refusal(file, "a job can't be TMX")
  }
}

spec fn job_was_read(file: cli.File, found: Job) -> Bool {
  match formats.by_name(file.text()) {
    :plain => was_read(file, found.billed) and found.languages == Languages {}
    :xliff => any io.read(path, _) returned bytes {
      path == file.path()
        and xliff.read(bytes) returns job
        and job.billed() == found.billed
        and job.languages == found.languages
    }
    :tmx => false
  }
}

fn read_memory(file: cli.File, wanted: Languages) -> List<Sentence> {
  claim if succeeds { memory_was_read(file, wanted, result) }

  match formats.by_name(file.text()) {
    :plain => read_sentences(file)
    :tmx => tmx.read(io.read(file.path())).usable(wanted) catch documents.Problem(problem) {
      fail refusal(file, problem.message)
    }
    :xliff => fail refusal(file, "a memory can't be XLIFF")
  }
}

spec fn memory_was_read(file: cli.File, wanted: Languages, found: [Sentence]) -> Bool {
  match formats.by_name(file.text()) {
    :plain => was_read(file, found)
    :tmx => any io.read(path, _) returned bytes {
      path == file.path()
        and tmx.read(bytes) returns memory
        and memory.usable(wanted) returns usable
        and usable == found
    }
    :xliff => false
  }
}

fn run(options: Options) {
  // It prints just the report that compares the files that were named, at the rate that was given.
  claim if succeeds {
    any comparison.compare(_, _, rate) returned compared {
      rate == options.rate
        and (any read_job(_) returned job {
          job_was_read(options.job, job)
            and compared.job == cutting.cut_if(options.split, job.billed)
            and if options.memory is some(file) {
              any read_memory(_, _) returned memory {
                memory_was_read(file, options.languages(job.languages), memory)
                  and compared.memory == cutting.cut_if(options.split, memory)
              }
            } else {
              compared.memory.is_empty()
            }
        })
        and io.printed() == report.text(compared).bytes
    }
  }

  job = read_job(options.job)
  wanted = options.languages(job.languages)
  memory = if options.memory is some(file) { read_memory(file, wanted) } else { [] }
  compared = comparison.compare(
    cutting.cut_if(options.split, memory),
    cutting.cut_if(options.split, job.billed),
    options.rate,
  )
  io.write_stdout(report.text(compared))
}

fn main() -> u8 {
  options = cli.read<Options>("recount", reject_repeats: true) catch e { return cli.report(e) }
  run(options) catch e {
    return match e {
      old_module.Problem(problem) => io.report(1, "recount: {problem.message}")
      Refusal(refused) =>
        io.report(2, "recount: {refused.file}: {system.unquoted_line(refused.reason)}")
      io.Error(reason) => io.report(2, "recount: {reason}")
    }
  }

  0
}
