# Notes

## Open questions
- Should the rule for distances be stricter, for the sake of rule 12? Two kinds of change still get
  past it, and for now they're given as limits in README.md.
  - Going from mostly heads to alternating is nearly always told as the same side as 2 rounds before,
    and going to mostly switching often is. Only the multiples of 2 fit as well, and the ticket says
    that they don't count against it.
  - Changing the favorite side every 50 rounds or so is told as a distance in about one 4,000-round
    game in four. A higher bar would lose more real copies.

## Rules that must always hold
1. The reader doesn't cheat: its guess is fixed before I choose, and my choice can't change it. At no
   size does the screen give that guess away.
2. Updating or evicting one entry of the table leaves every other entry as it was.
3. Every figure that I'm told about my habits is what I'd get by recounting the game by hand,
   whatever collides in the table.
4. However long we play, the table stays the same size, and a few million rounds take seconds. Each
   of its slots fills one 64-byte cache line.
5. If I have a simple habit, the reader profits from it and the report names it. If I have none, it
   wins about half the rounds, and luck is seldom passed off as a habit.
6. At 40 columns by 10 rows or more, I can always see the latest round, the score and what to press.
7. However I split a game into sittings, I get the guesses and habits of the unbroken game.
8. Every figure about a sitting is what I'd get by recounting by hand.
9. No round whose result I've seen is lost or changed, even if the program is killed, and the file
   still opens.
10. The report in the `--report` file is the one that was printed, byte for byte.
11. That file never holds part of a report, even if writing fails or the program is killed.
12. I'm seldom told of a distance that I never copied, even if my habits change.
13. A report never replaces a saved game.

## Other rules
- The reader wins a round when its guess matches. A win or a loss in the report is the player's.
- Counts may be cached in front of the table, so long as the cache's size is fixed and it changes no
  count, collision or eviction.
- The bar for a certain habit is low enough for the short games that people play. So a fair coin is
  told of one in about one 100-round game in 30, and at worst, near 5,000 rounds, in one in 15.
- The report looks for these habits, and no others. A cue is any run of the kind, in any order.
  - Playing heads, or tails: overall, after 1 to 4 heads and tails, after 1 to 4 wins and losses, and
    after 1 or 2 rounds that are each a win or a loss with heads or with tails.
  - Keeping the same side, or switching: overall, after 1 to 4 repeats and switches, after 1 to 4 wins
    and losses, and after 1 or 2 rounds that are each a winning or losing repeat or switch.
  - Copying the move of 2 to 32 rounds before, or playing its opposite. The opposite of the last move
    is told as switching sides.
- It gives at most five habits, and leaves out one that's explained by those above it, or that was
  followed less than 52% of the time.
- Copying and playing the opposite are one kind of habit. A report has at most one of that kind, and
  never as a hint. Its chances are all the rounds that have a round that far before them.
- A distance is told only if it stands out from the others by more than luck. It has to fit better, by
  over three standard deviations, than those 2 and 4 rounds to either side of it do on average,
  leaving out its own multiples. So 2 is compared with 1 and 3, whichever way they lean. An exact
  loop needn't stand out.
- The shorter distance is told, unless a multiple of it fits clearly better. So a loop whose second
  half is the opposite of its first is told by that half, and any other by its length. A loop of up to
  32 moves that's played twice or more without a slip is never told by a distance that only nearly
  fits, though in a short game it may be told only by its cues, or as staying or switching.
- A shorter distance is told only if its own figures are certain, and the habits above it don't
  explain it. So a loop with slips may be told by a multiple that fits little or no better, even in a
  long game.
- If no habit is certain, the report may give one hint, and says that it could be luck.
- A habit's chances are all the rounds that follow its whole cue, even if they overlap. The first
  round is neither a repeat nor a switch.
- Percentages are rounded half up: to a whole number, or to a tenth if they're out of 1,000 or more.
- The reader only tosses a coin when its evidence is exactly even, so the same seed and moves give
  the same game, and someone who runs a copy of it can win every round.
- A game has no set length, and is saved only with `--game`. Esc ends a run as q does. Ctrl-C on the
  screen also prints the report, and exits with 130.
- From 61 by 15 up the game is in a panel, with 24 rounds in each row. A smaller screen has no border
  or bar, shorter words, and as many of those rounds as fit, which is 16 at 40 columns. Below 54
  columns the game's name takes the remark's place, and below 10 rows both go, with the spacing.
- The screen is used only if both input and output are terminals. Otherwise moves are the letters H
  and T in either case, and spaces, tabs, form feeds and line ends are skipped. Any other byte, even
  of a byte-order mark, ends the run with its line and column, exit code 1 and no report. A bad
  command line exits with 2.
- The league prints its rows in order, a few at a time, as each group of games ends. Its results
  don't depend on the number of cores.
- Each run that plays a round of a saved game is a sitting, and so is each line of its file that has a
  move. Those moves are read as from a pipe, and the last line needn't be ended.
- The file's first line has to be just as the program writes it, but may end with CR LF.
- A run that plays no round still starts a game: it writes the first line, which fixes the seed. An
  empty file replays as a game with no rounds.
- Zeros that a power cut leaves in the file are refused like any bad byte.
- A round is saved before it's shown, so a run that's killed may have saved rounds that it never
  showed. They count as played. If saving fails, the run says why, and exits with 1 and no report.
- With two sittings or more, the report has a line for each. With over five, all but the latest four
  share the first line. Their numbers have commas, as in `Sittings 1 to 1,996`. A habit's chance
  belongs to the sitting of its move, wherever its cue began.
- A habit is fading or growing only for a clear change: with a of m earlier and b of n in the latest
  sitting, m and n are both at least 10, and (an − bm)²(m + n) > 4mn(a + b)(m + n − a − b).
- A file is refused, and left untouched, for a wrong first line or a bad byte, if another run is
  playing it, or if it can't be read, can't be written for play, is missing for replay or isn't a
  regular file. That prints no rounds and no report, and exits with 1. A `--seed` that differs from
  the file's is refused with 2.
- `replay` works while another run is playing the game, and shows the rounds that were saved when it
  began. `--game` with `replay` or `bots`, and `--quiet` with `bots`, are bad command lines.
- A game of three million rounds opens in seconds, in about the memory of a short one, however many
  sittings it has.
- `--report FILE` saves each report that's printed, also after Ctrl-C on the screen and for "No rounds
  were played." FILE gets just the report, in UTF-8, with its last line end. It's created, or replaced
  without asking. With the league, which has no report, that's a bad command line.
- A run that ends with no report, or whose output is lost, leaves FILE as it was, or missing.
- If FILE can't be written, the report is printed all the same. The run then gives `penny: FILE: ` and
  the reason on standard error, and exits with 1, even after Ctrl-C.
- For `--report`, a file is a saved game if all of `penny game, seed` is within its first 100 bytes,
  whether it's this run's game or another, and even if it's too damaged to play. It counts as a file
  that can't be written, and so does one that can't be read to find out. An empty file is replaced.
- If FILE is a symbolic link, the report goes where it leads. A named pipe can't be written, and nor
  can an ordinary file that's named through an open stream, as by /dev/fd/3 or /dev/stderr. A device
  such as /dev/null is written directly.
