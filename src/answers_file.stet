// Reads the dispatcher's file afresh for each board.
import cli
import file_details

// If no file is named, it stays empty.
pub type AnswersFile {
  name: cli.File?,
  pub readonly contents: List<u8> = [],  // when it was last read
}

pub fn AnswersFile.open(take name: cli.File?) -> AnswersFile {
  var file = AnswersFile { name }
  file.reread()
  file
}

// If this fails, the contents stay as they were.
pub fn AnswersFile.reread(edit self) {
  if @name is some(name) { @contents = read_regular_file(name.path()) }
}

pub type IsPipe {}

pub IsPipe is Shown {
  fn text(self) -> LogLine { "it's a pipe, which can't be read afresh for each board" }
}

// Linux's numbers for /dev/null, which serves as an empty file.
const null_device = (1, 3)

// A pipe or a terminal gives each line only once, and may keep a board waiting.
fn read_regular_file(path: Path) -> List<u8> {
  if file_details.metadata(path, follow: true) is some(found) {
    if found.kind is :pipe { fail IsPipe {} }
    if found.kind is :char_device and (found.major, found.minor) == null_device { return [] }
  }

  file_details.open_regular_file(path).read_all()
}
