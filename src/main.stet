// recount JOB --rate PRICE [--memory FILE] [--from LANG] [--to LANG] [--split]
import cli
import io
import system
import ./comparison
import ./cutting
import ./inputs
import ./languages { Languages }
import ./old_module { Rate }
import ./report

// Prices a translation job by the old word count and the new one, and shows which sentences moved
// to a different rate. The job may be XLIFF, and the memory TMX. Any other file is UTF-8 text with
// one sentence on each line, or with --split, several.
data Options {
  job: cli.File,
  rate: Rate,         // the full price of one word, such as 0.12
  memory: cli.File?,  // the sentences that have been translated already
  source: Text?,      // the language to match in a TMX memory, such as en-US
  target: Text?,      // the language that its entries have to be translated into
  split: Bool,        // cut each line, segment and entry into sentences
}

Options is cli.Cli {
  job as "JOB", rate as "--rate PRICE", memory as "--memory FILE"
  source as "--from LANG", target as "--to LANG"
}

fn Options.languages(self, declared: Languages) -> Languages {
  Languages {
    source: languages.named(@source) else declared.source,
    target: languages.named(@target) else declared.target,
  }
}

fn run(options: Options) {
  // It prints just the report that compares the files that were named, at the rate that was given.
  claim if succeeds {
    any comparison.compare(_, _, rate) returned compared {
      rate == options.rate
        and (any inputs.read_job(_) returned job {
          inputs.job_was_read(options.job, job)
            and compared.job == cutting.cut_if(options.split, job.billed)
            and if options.memory is some(file) {
              any inputs.read_memory(_, _) returned memory {
                inputs.memory_was_read(file, options.languages(job.languages), memory)
                  and compared.memory == cutting.cut_if(options.split, memory)
              }
            } else {
              compared.memory.is_empty()
            }
        })
        and io.printed() == report.text(compared).bytes
    }
  }

  job = inputs.read_job(options.job)
  wanted = options.languages(job.languages)
  memory = if options.memory is some(file) { inputs.read_memory(file, wanted) } else { [] }
  compared = comparison.compare(
    cutting.cut_if(options.split, memory),
    cutting.cut_if(options.split, job.billed),
    options.rate,
  )
  io.write_stdout(report.text(compared))
}

fn main() -> u8 {
  options = cli.read<Options>("recount", reject_repeats: true) catch e { return cli.report(e) }
  run(options) catch e {
    return match e {
      old_module.Problem(problem) => io.report(1, "recount: {problem.message}")
      inputs.Refusal(refused) =>
        io.report(2, "recount: {refused.file}: {system.unquoted_line(refused.reason)}")
      io.Error(reason) => io.report(2, "recount: {reason}")
    }
  }

  0
}
