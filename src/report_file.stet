// The file that `--report` names. It gets a whole report or none, and never in place of a game.
import file_changes { Writer }
import io
import ./saved

// Why a report can't be saved.
pub type Problem = holds_game | failed(io.Error)

pub fn Problem.message(self) -> Text {
  match self {
    :holds_game => "a report can't replace a saved game"
    :failed(e) => "{e.reason}"
  }
}

// Puts `text` in place of whatever is at `path`, all at once, unless that's a saved game.
pub fn overwrite(path: Path, text: Str) {
  claim never uses files except [
    files.read,
    io.save,
    io.update,
    file_changes.save_by_writer,
    Writer.add,
  ]
  claim if succeeds {
    io.save returned _ or io.update returned _ or file_changes.save_by_writer returned _
  }

  claim before Writer.add(_, data) { data == text.bytes }

  // The others replace a file all at once, but this one writes directly to a path in /dev.
  claim before io.save(_, data) {
    data == text.bytes and last io.stat returned some(stat) and stat.kind is not :file
  }

  save_unless_game(path, text) catch io.Error(reason) { fail Problem.failed(reason) }
}

fn save_unless_game(path: Path, text: Str) {
  match io.stat(path) {
    // A game can't start in a file that has something else in it, so one look is enough.
    some(stat) if stat.kind is :file and stat.size > 0 => {
      file = io.open(path)
      refuse_game(saved.opening_of(file, file.size()))

      // Unlike `io.save`, this refuses a name such as /dev/fd/3, which it can't replace.
      file_changes.save_by_writer(path, (edit writer) => {
        claim if succeeds { Writer.add returned _ and Writer.add.calls.size == 1 }

        writer.add(text)
      })
    }
    some(stat) if stat.kind is not :file => io.save(path, text)

    // Another run may start a game in a missing or empty file meanwhile, which `update` notices.
    else => io.update(path, contents => {
      claim if succeeds { result == text.bytes }

      refuse_game(contents else [])
      copy text.bytes
    })
  }
}

fn refuse_game(contents: [u8]) {
  if saved.looks_like_game(contents) { fail Problem.holds_game }
}
