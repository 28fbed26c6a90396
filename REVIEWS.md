# Reviews

## 2027-01-07, at fe3d809
I found two bugs, both small. No quoted figure was wrong, and nothing panicked or was slow.

### Bugs
1. **In a long game, a loop with slips can be told by a multiple of its length that fits no better.**
   This plays a loop of 13 moves, and slips 15% of the time:

       python3 -c "import random; r = random.Random(0); print(''.join(
           'HT'[(c == 'T') != (r.random() < .15)] for c in 'HHTHTHTHTHTHT' * 8000))" |
         tmp/main -q --seed 1

   - Right: "the same side as 13 rounds before". NOTES.md says that the shorter distance is told
     unless a multiple fits clearly better, and a recount gives 74.3% for both: 77,233 of 103,987
     at 13, and 77,304 of 103,974 at 26. The notes let a shorter distance go if the habits above
     explain it, but only warn of that in a short game.
   - Got: `2. Overall, you played the same side as 26 rounds before.`, and nothing about 13.
   - It isn't luck, and more play makes it worse. Of 20 such games, none was told as 26 at 10,000
     rounds, 9 were at 30,000, and all were at 104,000. `HHTHTHT` with 25% slips was told as 14 or
     21 in all 20 games of 105,000 rounds. Few loops are hit: one of 310 random ones at 100,000.
2. **A report file that's named through /dev/fd can be left with part of a report.** The size limit
   stands in for a disk that fills:

       seq 20 > r.txt
       prlimit --fsize=10 tmp/main --report /dev/fd/3 3>>r.txt </dev/null 2>&1 | cat

   - Right: r.txt is as it was, as it is with `--report r.txt`. Rule 11 says that the file never
     holds part of a report, even if writing fails.
   - Got: `penny: /dev/fd/3: it's too large`, and r.txt holds just the ten bytes `No rounds `.

### For the owner to decide
- **A report does replace a game whose first line is damaged.** If an editor adds a byte-order mark,
  or a space after the seed, `--report me.txt` replaces every round, with no warning. NOTES.md allows
  that, though such a game is easy to mend.
- **Text that's piped into a game by mistake can become a sitting.** `replay me.txt -q | penny --game
  me.txt` plays the "Th" of "The reader", and saves `TH` before it refuses the "e". The report then
  takes those two rounds as the latest sitting.
- **Runs that save at once to a report file that's missing can be refused,** with `it's busy` and exit
  code 1. With four at once, that was 15 runs of 1,200. The file always got a report.
- **The reader gains little from a distant copy that the report names.** A player who copies the move
  of 17, 20, 25 or 32 rounds before, 80% of the time, is guessed in only 52 to 53% of 300,000 rounds.
  Is that a "simple habit" under rule 5?
- Zeros left by a power cut keep a game from opening until they're removed by hand, as README.md
  says. You've already settled that.

### What I tried
- 150 games in up to nine sittings, against the unbroken game, `replay`, the report's file and a
  recount. Three million sittings. Nine games of six million rounds, some of which crowd the table.
- 7,500 exact loops, several thousand with slips, 21 planted habits at three lengths, and 4,000 fair
  coins, which were told of a habit no more often than NOTES.md says.
- A kill or an I/O error at each open, lock, write, sync and rename of a run with `--game` and
  `--report`, 478 in all. Games and reports that race for one file, and one stalled at its rename.
- Game files that are cut short, doubled, linked, moved or replaced in play, or have CR LF. Odd names,
  folders, pipes, devices, closed streams, extreme seeds, and the program piped into itself.
- The screen in a real terminal: resizing, suspending, pasting, stray keys, Ctrl-C and a hang-up.
- I didn't try files that the user may not read or write, since I ran as root.

## 2027-01-07, at a3ecffd
A second review of the same code, so the bugs above are still open. I found three more, all in which
habits the report picks. No quoted figure was wrong, and no round was lost.

### Bugs
1. **A player who breaks a habit is told of others that they never had.** This plays heads 80% of the
   time in one sitting, and tosses a fair coin in the next. No move depends on an earlier one.

       for p in .8 .5; do python3 -c "import random; r = random.Random($p); print(''.join(
           'HT'[r.random() >= $p] for _ in range(1000)))" | tmp/main -q --seed 1 --game me.txt; done

   - Right: `Overall, you played heads.`, with 813 of 1,000 earlier and 511 of 1,000 in the latest
     sitting, so it's fading. Rule 5 says that a simple habit is named, README.md says that a player
     is seldom told of one that they don't have, and sittings are there to show a habit being broken.
   - Got: the first report names that habit alone, and the second drops it. It gives three others as
     certain, among them `2. Overall, you played the same side as 7 rounds before.`, which is "fading"
     from 70%. Playing heads 81% of the time gives about 70% at every distance.
   - More play makes it worse. Of 100 such games, 12 were told of a copy with 200 rounds in each half,
     70 with 500, and 97 with 1,000, at 21 different distances. Over half lost `Overall, you played
     heads.` With the first half alone, all named it, and none was told of a copy.
2. **The loop HT with slips is told by an arbitrary distance, which may fit worse than switching.**

       python3 -c "import random; r = random.Random(1); print(''.join(
           'HT'[(c == 'T') != (r.random() < .1)] for c in 'HT' * 150))" | tmp/main -q --seed 1

   - Right: switching sides, and no longer distance. NOTES.md says that the shorter distance is told
     unless a multiple fits clearly better, and that the opposite of the last move is told as
     switching. Even in a short game, it only allows a multiple that's a little better. A recount
     gives 247 of 299 (83%) for switching.
   - Got: `1. After a loss, you switched sides.`, and `2. Overall, you played the opposite side to 7
     rounds before.`, with 233 of 293 (80%).
   - Of 100 games of 300 rounds, 7 were told of a distance with 10% slips, 22 with 15% and 49 with
     20%. So were 26 games of 10,000 rounds with 25% slips. The distances run from 2 to 32, and most
     fit a little better than switching, by luck.
3. **Playing one side after three or four wins or losses is never named.** This plays heads 90% of the
   time after three wins in a row, and otherwise tosses a coin:

       python3 -c "
       import random, subprocess as s
       p = s.Popen(['tmp/main', '--seed', '1'], stdin=s.PIPE, stdout=s.PIPE, text=True, bufsize=1)
       r, wins = random.Random(0), 0
       for _ in range(20000):
           print('HT'[r.random() >= (.9 if wins >= 3 else .5)], file=p.stdin)
           wins = wins + 1 if 'win' in p.stdout.readline() else 0
       print(p.communicate()[0])"

   - Right: `After three wins in a row, you played heads.`, with 1,658 of 1,829 (90.7%). NOTES.md says
     that the report looks for cues of up to four rounds, with no exception. It does name switching
     after three wins, and playing heads after two.
   - Got: five other habits, led by `After two wins in a row, you played heads.` at 67.2%. The third
     is `After a loss, a win, a win and then a win, you switched sides.`
   - None of the 24 cues of three or four results was named.

### For the owner to decide
- **Is half a point "clearly better"?** The loop HHT with 2% slips was told by a multiple of 3 in 12 of
  300 games of 100 to 1,000 rounds. One was told as 24 rounds before, at 96.7% against 96.2% for 3.
- **Output that's added to the game's own file damages it.** After `--game me.txt >> me.txt` or
  `2>> me.txt`, the game is refused until those lines are removed by hand. Its rounds are still there.

### What I tried
- Players who react to each result, through a pipe: each of the 272 cued habits that the report looks
  for, followed 80% and 100% of the time, with every figure recounted. All were named at 80%. Also
  all 16 rules that go by the last round, and 2,000 that go by the last two. The reader profited.
- Players whose habit changes in mid-game, and the shortest loops with 2 to 30% slips.
- Files and folders that may not be read, written or searched, and odd umasks, as root without its
  right to override them. Each refusal exited with 1, and no game or report was changed by one.
- A report aimed at the run's own input, output or log, hard links, 255-byte names and odd options.
- On the screen: keys after q or Ctrl-C, keys typed ahead, split and unusual key codes, a terminal's
  replies, 3,000 keys at once, odd values of TERM, and SIGTERM, SIGINT and SIGQUIT. Sizes from 0 by 0
  to 5,000 by 5,000 work. At 65,535 by 65,535, nothing was drawn in the three seconds that I gave it.
- The league on 1 to 64 cores, which gave the same table.
