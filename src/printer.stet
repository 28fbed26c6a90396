// Prints a line for each round of a piped game. That takes about half as long as playing the round,
// so once the moves come in bulk it's left to a second thread.
part of piped

import cores
import queue

// A List would be freed on the other thread, and the heap would grow by megabytes meanwhile.
data Batch { rounds_before: Int, size: Size, played: [Round; batch_size] } where size <= batch_size

locked port Unprinted = queue.Queue<Batch> { handle }
locked port Helpers = cores.Crew<Bool>

fn unprinted(take request: queue.Request<Batch>) -> queue.Response<Batch> {
  Unprinted.handle(request)
}

// This many lines about fill a pipe.
const lines_per_write = 1600
const most_batches_waiting = 4

type Printer { rounds: Int = 0, has_helper: Bool = false, text: List<u8> = [] }

// The lines appear without waiting for more rounds, since the player may be waiting for them.
fn Printer.print(edit self, played: [Round]) {
  require played.size <= batch_size

  if not @has_helper and played.size > lines_per_write and cores.count() > 1 {
    @has_helper = Helpers.start(true)
  }

  if @has_helper {
    var batch = Batch { rounds_before: @rounds, size: played.size, played: [unplayed; batch_size] }
    batch.played[..played.size].copy_from(played)
    if not queue.put(unprinted, batch) { panic("the queue is open until the game ends") }
  } else {
    print_lines(@rounds, played, edit @text)
  }

  @rounds += played.size
}

type Outcome<T, E> = returned(T) | failed(E)

// Runs `body`, whose Printer may start the second thread, and waits until every line is printed. A
// failure is held back until then, since it would cancel the printing.
fn with_printing_thread<T: Copy + Owned, E: Copy + Owned>(body: concurrent fn() -> T fails E) -> T {
  outcome = cores.with_threads(
    Helpers,
    () => {
      held = Outcome<T, E>.returned(body()) catch e { :failed(e) }
      queue.close(unprinted)
      held
    },
    _ => print_from_queue(),
  )

  match take outcome {
    :returned(value) => value
    :failed(e) => fail e
  }
}

fn print_from_queue() {
  var text = List<u8>()
  while queue.pop(unprinted) is :ok(batch) {
    print_lines(batch.rounds_before, batch.played[..batch.size], edit text)
  }
}

// `text` is scratch space.
fn print_lines(rounds_before: Int, played: [Round], edit text: List<u8>) {
  var number = rounds_before
  for piece in played.chunks(lines_per_write) {
    text.clear()
    for round in piece {
      number += 1
      text.extend("round ")
      text.extend_number(number, 10)
      text.extend(line_ends[2 * Int(round.guess) + Int(round.move)])
    }

    Stdout.write(text)
  }

  // If output was lost, the runtime says so at the exit.
  _ = Stdout.flush()
}

// A blank line comes between the rounds and the report.
fn end_lines(printed: Int) {
  if printed > 0 { Console.print("") }
}

const line_ends: List<Text> =
  Side.all.flat_map(guess => Side.all.map(move => line_end(Round { move, guess })))

fn line_end(played: Round) -> Text {
  result = if played.is_win() { "you win" } else { "you lose" }
  ": reader {played.guess.letter}, you {played.move.letter}, {result}\n"
}
