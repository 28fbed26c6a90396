# Notes

## Rules that must always hold
1. The reader doesn't cheat: its guess is fixed before I choose, and my choice can't change it. At no
   size does the screen give that guess away.
2. Updating or evicting one entry of the table leaves every other entry as it was.
3. Every figure that I'm told about my habits or my sittings is what I'd get by recounting the game by
   hand, whatever collides in the table.
4. However long we play, the table stays the same size, and a few million rounds take seconds. Each
   of its slots fills one 64-byte cache line.
5. If I have a simple habit, the reader profits from it and the report names it. If I have none, it
   wins about half the rounds. Luck is seldom passed off as a habit, and I'm seldom told of a distance
   that I never copied, even if my habits change. README.md gives the limits of this.
6. At 40 columns by 10 rows or more, I can always see the latest round, the score and what to press.
7. However I split a game into sittings, I get the guesses and habits of the unbroken game.
8. No round whose result I've seen is lost or changed, even if the program is killed, and the file
   still opens.
9. The `--report` file gets the report that was printed, byte for byte, and never just a part of it,
   even if writing fails or the program is killed.
10. A report never replaces a saved game.

## Other rules

### Playing
- The reader only tosses a coin when its evidence is exactly even, so someone who runs a copy of it
  can win every round.
- A game has no set length. Esc ends a run as q does. Ctrl-C on the screen also prints the report, and
  exits with 130.
- From 61 by 15 up the game is in a panel, with 24 rounds in each row. A smaller screen has no border
  or bar, shorter words, and as many of those rounds as fit, which is 16 at 40 columns. Below 54
  columns the game's name takes the remark's place, and below 10 rows both go, with the spacing.
- The screen is used only if both input and output are terminals. Otherwise moves are the letters H
  and T in either case, and spaces, tabs, form feeds and line ends are skipped. Any other byte, even
  of a byte-order mark, ends the run with its line and column, exit code 1 and no report.
- The league prints its rows in order, a few at a time, as each group of games ends. Its results
  don't depend on the number of cores.
- A bad command line exits with 2. That includes `--game` with `replay` or `bots`, `--quiet` with
  `bots`, and `--report` with the league, which has no report.

### Which habits are told
- The report looks for these habits, and no others. A cue is any run of the kind, in any order.
  - Playing heads, or tails: overall, after 1 to 4 heads and tails, after 1 to 4 wins and losses, and
    after 1 or 2 rounds that are each a win or a loss with heads or with tails.
  - Keeping the same side, or switching: overall, after 1 to 4 repeats and switches, after 1 to 4 wins
    and losses, and after 1 or 2 rounds that are each a winning or losing repeat or switch.
  - Copying the move of 2 to 32 rounds before, or playing its opposite. The opposite of the last move
    is told as switching sides.
- It leaves out a habit that's explained by those above it, or that was followed less than 52% of the
  time.
- The bar for a certain habit is low enough for the short games that people play. So a fair coin is
  told of one in about one 100-round game in 30, and at worst, near 5,000 rounds, in one in 15.
- To stand out, a distance has to fit better, by over three standard deviations, than those 2 and 4
  rounds to either side of it do on average, leaving out its own multiples. So 2 is compared with 1
  and 3, whichever way they lean.
- A distance is told in place of its multiple, unless the multiple fits clearly better, its own figures
  aren't certain, or the habits above it explain it. So a loop whose second half is the opposite of
  its first is told by that half, and any other by its length.
- A loop of up to 32 moves that's played twice or more without a slip is never told by a distance that
  only nearly fits, though in a short game it may be told only by its cues, or as staying or switching.

### Figures
- A habit's chances are all the rounds that follow its whole cue, even if they overlap, and a
  distance's are all those that have a round that far before them. The first round is neither a repeat
  nor a switch. A chance belongs to the sitting of its move, wherever its cue began.
- Percentages are rounded half up: to a whole number, or to a tenth if they're out of 1,000 or more.
- With over five sittings, all but the latest four share the first line. Their numbers have commas, as
  in `Sittings 1 to 1,996`.
- A habit is fading or growing only for a clear change: with a of m earlier and b of n in the latest
  sitting, m and n are both at least 10, and (an − bm)²(m + n) > 4mn(a + b)(m + n − a − b).

### A game's file
- Its first line has to be just as the program writes it, but may end with CR LF. Each later line that
  has a move is a sitting. Those moves are read as from a pipe, and the last line needn't be ended.
- A run that plays no round still starts a game: it writes the first line, which fixes the seed. An
  empty file replays as a game with no rounds.
- A run that's killed may have saved rounds that it never showed. They count as played. If saving
  fails, the run says why, and exits with 1 and no report.
- A file is refused, and left untouched, if it's damaged or in use, or if it can't be read, can't be
  written for play, is missing for replay or isn't a regular file. That prints no rounds and no report,
  and exits with 1. A `--seed` that differs from the file's is refused with 2.
- While another run is playing the game, `replay` shows the rounds that were saved when it began.

### The report's file
- `--report FILE` saves each report that's printed, also after Ctrl-C on the screen and for "No rounds
  were played." It's in UTF-8, with its last line end. A run whose output is lost leaves FILE as it
  was, or missing.
- If FILE can't be written, the run gives `penny: FILE: ` and the reason on standard error, and exits
  with 1 even after Ctrl-C. A named pipe can't be written, and nor can a file that can't be read to
  find out whether it's a saved game.
- A saved game is kept whether it's this run's or another's. An empty file is replaced.
- If FILE is a symbolic link, the report goes where it leads. A device such as /dev/null is written
  directly.
