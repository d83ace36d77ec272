// Reads the job and the memory, each in the format that its name gives, or refuses them.
import cli
import io
import ./documents
import ./formats
import ./languages { Languages }
import ./sentences { Sentence }
import ./tmx
import ./xliff

pub data Refusal { file: Text, reason: Text }

fn refusal(file: cli.File, reason: Str) -> Refusal { Refusal { file: file.text(), reason } }

// What's billed of a job in any format, and the languages that it declares.
pub data BilledJob { billed: List<Sentence>, languages: Languages }

pub fn read_job(file: cli.File) -> BilledJob {
  claim if succeeds { job_was_read(file, result) }

  match formats.by_name(file.text()) {
    :plain => BilledJob { billed: read_plain(file), languages: Languages {} }
    :xliff => {
      job = xliff.read(io.read(file.path())) catch documents.Problem(problem) {
        fail refusal(file, problem.message)
      }

      BilledJob { billed: job.billed(), languages: job.languages }
    }
    :tmx => fail refusal(file, "a job can't be TMX")
  }
}

pub spec fn job_was_read(file: cli.File, found: BilledJob) -> Bool {
  match formats.by_name(file.text()) {
    :plain => plain_was_read(file, found.billed) and found.languages == Languages {}
    :xliff => any io.read(path, _) returned bytes {
      path == file.path()
        and xliff.read(bytes) returns job
        and job.billed() == found.billed
        and job.languages == found.languages
    }
    :tmx => false
  }
}

pub fn read_memory(file: cli.File, wanted: Languages) -> List<Sentence> {
  claim if succeeds { memory_was_read(file, wanted, result) }

  match formats.by_name(file.text()) {
    :plain => read_plain(file)
    :tmx => tmx.read(io.read(file.path())).usable(wanted) catch documents.Problem(problem) {
      fail refusal(file, problem.message)
    }
    :xliff => fail refusal(file, "a memory can't be XLIFF")
  }
}

pub spec fn memory_was_read(file: cli.File, wanted: Languages, found: [Sentence]) -> Bool {
  match formats.by_name(file.text()) {
    :plain => plain_was_read(file, found)
    :tmx => any io.read(path, _) returned bytes {
      path == file.path()
        and tmx.read(bytes) returns memory
        and memory.usable(wanted) returns usable
        and usable == found
    }
    :xliff => false
  }
}

fn read_plain(file: cli.File) -> List<Sentence> {
  bytes = io.read(file.path())
  match formats.by_content(bytes) {
    :xliff => fail refusal(file, "it's XLIFF, so its name has to end in .xlf")
    :tmx => fail refusal(file, "it's TMX, so its name has to end in .tmx")
    :plain => {}
  }

  text = bytes.utf8() else fail io.error(file.path(), :not_utf8)

  // UTF-16 and UTF-32 can pass for UTF-8, but have a zero byte in each space and line end.
  if text.has(0) { fail io.error(file.path(), :not_utf8) }
  sentences.parse(text)
}

spec fn plain_was_read(file: cli.File, found: [Sentence]) -> Bool {
  any io.read(path, _) returned bytes {
    path == file.path()
      and formats.by_content(bytes) is :plain
      and bytes.utf8() is some(text)
      and not text.has(0)
      and sentences.parse(text) == found
  }
}
