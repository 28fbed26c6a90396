// A game that's kept in a file: a line with its seed, and then a line of moves for each sitting.
// The guesses aren't saved, since playing the moves again gives the same ones.
import cli
import io
import ./game { Game }
import ./letters { NotAMove, Parser }
import ./round { Round, Side }

// The seed for a new game. If the player chose it, a saved game has to have it too.
pub data Seed { value: Int, is_chosen: Bool }

// A game's file that can't be used, by the name that the player gave, and why.
pub data Refusal { name: Text, problem: Problem }

pub type Problem =
  | not_a_game
  | not_a_move(NotAMove)
  | other_seed(Int)
  | in_use
  | failed(io.Error)
  | unsaved(io.Error)

pub fn Refusal.message(self) -> Text { "{@name}: {@problem.message()}" }

pub fn Refusal.exit_code(self) -> u8 {
  if @problem is :other_seed(_) { 2 } else { 1 }
}

fn Problem.message(self) -> Text {
  match self {
    :not_a_game => "not a saved game"
    :not_a_move(at) => at.message()
    :other_seed(seed) => "this game's seed is {seed}"
    :in_use => "in use"
    :failed(e) => "{e.reason}"
    :unsaved(e) => "can't save: {e.reason}"
  }
}

// Adds one sitting to a game's file, and keeps other runs from playing that game until it's
// dropped. With no file, it does nothing.
pub program_only unique type Saver {
  file: GameFile? = none,
  // Whether the file's last line has to be ended before this sitting's can begin.
  owes_line_end: Bool = false,
  has_moves: Bool = false,
}

program_only unique type GameFile { name: Text, log: io.Appender }

// Returns the game that's in the file, or a new one if that's missing or empty or there's no file.
pub fn resume(file: cli.File?, seed: Seed) -> (Game, Saver) {
  some(named) = file else return (Game.new(seed.value), Saver {})
  resume_from(named, seed) catch problem { fail Refusal { name: named.text(), problem } }
}

fn resume_from(named: cli.File, seed: Seed) -> (Game, Saver) {
  var log = open_log(named.path())
  if log.size == 0 {
    // A file with part of a first line wouldn't open, so the empty one is replaced in one step. Its
    // lock is held meanwhile, so that nobody has added rounds to it.
    io.save(named.path(), "{first_line(seed.value)}\n") catch e { fail Problem.unsaved(e) }
    log = open_log(named.path())
  }

  current = load(log.file, seed, _ => {})
  last_byte = log.file.read_exact(log.size - 1, 1) catch e { fail Problem.failed(e) }
  file = GameFile { name: named.text(), log }
  (current, Saver { file, owes_line_end: last_byte != "\n".bytes })
}

fn open_log(path: Path) -> io.Appender {
  io.open_appender(path, wait: 0s) catch e {
    fail if e.reason is :busy { Problem.in_use } else { Problem.failed(e) }
  }
}

// Call this before the moves are played, so that no result is seen until its round is saved.
pub fn Saver.save(edit self, moves: [Side]) {
  claim if succeeds and (old @file) is some(before) and moves.size > 0 {
    spec line_end: [u8] = if old @owes_line_end { "\n" } else { "" }
    @file is some(after)
      and after.log.added
        == before.log.added
          + line_end
          + moves.map(move => if move is :heads { u8('H') } else { u8('T') })
      and after.log.synced_size == after.log.size
  }

  edit file = @file else return
  if moves.is_empty() { return }
  if @owes_line_end { file.append("\n") }
  @owes_line_end = false
  file.append(moves.map(move => move.letter.bytes[0]))
  @has_moves = true
}

// Ends the sitting's line. A run that's killed doesn't, and leaves that to the next sitting.
pub fn Saver.finish(take self) {
  edit file = @file else return
  if @has_moves { file.append("\n") }
}

// The Appender takes back a write that fails, and notices if the file is moved or edited meanwhile.
fn GameFile.append(edit self, text: [u8]) {
  {
    @log.add(text)
    @log.sync()
  } catch e {
    fail Refusal { name: @name, problem: :unsaved(e) }
  }
}

// Plays a saved game again, and passes its rounds to `show`. A file that's refused shows none.
pub fn replay(named: cli.File, seed: Seed, show: fn([Round])) -> Game {
  claim never uses files except [files.read, show]

  {
    file = io.open(named.path()) catch e { fail Problem.failed(e) }
    load(file, seed, show)
  } catch problem {
    fail Refusal { name: named.text(), problem }
  }
}

// The file is read twice, a chunk at a time. Marking a break is too slow to do for millions of
// sittings, so the first reading finds the few that the report needs.
fn load(file: io.File, seed: Seed, show: fn([Round])) -> Game {
  play_again(file, survey(file, seed), show) catch e {
    fail match e {
      Problem(problem) => problem
      NotAMove(at) => Problem.not_a_move(at)
      io.Error(reason) => Problem.failed(reason)
    }
  }
}

// Where the moves start in a file, and where its latest sittings end.
data Survey { seed: Int, start: Size = 0, ends: Deque<SittingEnd> = Deque() }
data SittingEnd { number: Int, offset: Size }

// Checks the whole file, as far as it went when this began.
fn survey(file: io.File, seed: Seed) -> Survey {
  stat = file.stat()
  if stat.kind is :folder { fail file.error(:is_folder) }
  if stat.kind is not :file { fail file.error(:not_file) }
  if stat.size == 0 { return Survey { seed: seed.value } }

  opening = opening_of(file, stat.size)
  (line, rest) = opening.cut('\n')
  saved_seed = seed_in(line) else fail Problem.not_a_game
  if seed.is_chosen and seed.value != saved_seed { fail Problem.other_seed(saved_seed) }

  start = line.size + Int(rest is not none)
  Survey { seed: saved_seed, start, ends: latest_ends(file, start, stat.size) }
}

const first_words = "penny game, seed"
const before_seed = "{first_words} "

// How far into a file a game's first words are looked for. A first line with any seed is shorter.
const opening_size = 100

pub fn opening_of(file: io.File, size: Size) -> List<u8> {
  file.read_exact(0, min(size, opening_size)) else fail file.error(:changed)
}

// This asks less than `survey` does, since a game that's too damaged to open can still be mended.
pub fn looks_like_game(contents: [u8]) -> Bool {
  contents.first_items(opening_size).contains(first_words)
}

fn first_line(seed: Int) -> Text { "{before_seed}{seed}" }

fn seed_in(line: [u8]) -> Int? {
  words = line.strip_suffix("\r") else line
  seed = try (try words.strip_prefix(before_seed)).to_int()
  if words == first_line(seed).bytes { seed } else { none }
}

fn latest_ends(file: io.File, start: Size, size: Size) -> Deque<SittingEnd> {
  var parser = Parser.new(first_line: 2), ends = Deque<SittingEnd>()
  var offset = start, sittings = 0, line_has_moves = false
  file.read_with(at: start, max_bytes: size - start, chunk => {
    parser.read(chunk, _ => {})
    for byte in chunk {
      offset += 1
      if byte == '\n' { line_has_moves = false }
      if byte.is_space() { continue }
      if line_has_moves { _ = ends.pop_back() } else { sittings += 1 }
      line_has_moves = true
      ends.push_back(SittingEnd { number: sittings, offset })
      if ends.size > game.most_sitting_lines { _ = ends.pop_front() }
    }
  })

  ends
}

// If the moves aren't those that were surveyed, something else has edited the file.
fn play_again(file: io.File, found: Survey, show: fn([Round])) -> Game {
  var current = Game.new(found.seed), parser = Parser.new(first_line: 2), offset = found.start
  for end in found.ends {
    rounds_before = current.tally.rounds
    file.read_with(at: offset, max_bytes: end.offset - offset, chunk => {
      parser.read(chunk, moves => current.play_in_batches(moves, show))
    })

    if current.tally.rounds == rounds_before { fail file.error(:changed) }
    current.end_sitting(end.number)
    offset = end.offset
  }

  current
}
