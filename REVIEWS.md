# Reviews

## 2027-01-07, at fe3d809
I found two bugs, both small. No quoted figure was wrong, and nothing panicked or was slow.

### Bugs
1. **In a long game, a loop with slips can be told by a multiple of its length that fits no better.**
   This plays a loop of 13 moves, and slips 15% of the time:

       python3 -c "import random; r = random.Random(0); print(''.join(
           'HT'[(c == 'T') != (r.random() < .15)] for c in 'HHTHTHTHTHTHT' * 8000))" |
         tmp/main -q --seed 1

   - Right: "the same side as 13 rounds before". NOTES.md says that the shorter distance is told
     unless a multiple fits clearly better, and a recount gives 74.3% for both: 77,233 of 103,987
     at 13, and 77,304 of 103,974 at 26. The notes let a shorter distance go if the habits above
     explain it, but only warn of that in a short game.
   - Got: `2. Overall, you played the same side as 26 rounds before.`, and nothing about 13.
   - It isn't luck, and more play makes it worse. Of 20 such games, none was told as 26 at 10,000
     rounds, 9 were at 30,000, and all were at 104,000. `HHTHTHT` with 25% slips was told as 14 or
     21 in all 20 games of 105,000 rounds. Few loops are hit: one of 310 random ones at 100,000.
2. **A report file that's named through /dev/fd can be left with part of a report.** The size limit
   stands in for a disk that fills:

       seq 20 > r.txt
       prlimit --fsize=10 tmp/main --report /dev/fd/3 3>>r.txt </dev/null 2>&1 | cat

   - Right: r.txt is as it was, as it is with `--report r.txt`. Rule 11 says that the file never
     holds part of a report, even if writing fails.
   - Got: `penny: /dev/fd/3: it's too large`, and r.txt holds just the ten bytes `No rounds `.

### For the owner to decide
- **A report does replace a game whose first line is damaged.** If an editor adds a byte-order mark,
  or a space after the seed, `--report me.txt` replaces every round, with no warning. NOTES.md allows
  that, though such a game is easy to mend.
- **Text that's piped into a game by mistake can become a sitting.** `replay me.txt -q | penny --game
  me.txt` plays the "Th" of "The reader", and saves `TH` before it refuses the "e". The report then
  takes those two rounds as the latest sitting.
- **Runs that save at once to a report file that's missing can be refused,** with `it's busy` and exit
  code 1. With four at once, that was 15 runs of 1,200. The file always got a report.
- **The reader gains little from a distant copy that the report names.** A player who copies the move
  of 17, 20, 25 or 32 rounds before, 80% of the time, is guessed in only 52 to 53% of 300,000 rounds.
  Is that a "simple habit" under rule 5?
- Zeros left by a power cut keep a game from opening until they're removed by hand, as README.md
  says. You've already settled that.

### What I tried
- 150 games in up to nine sittings, against the unbroken game, `replay`, the report's file and a
  recount. Three million sittings. Nine games of six million rounds, some of which crowd the table.
- 7,500 exact loops, several thousand with slips, 21 planted habits at three lengths, and 4,000 fair
  coins, which were told of a habit no more often than NOTES.md says.
- A kill or an I/O error at each open, lock, write, sync and rename of a run with `--game` and
  `--report`, 478 in all. Games and reports that race for one file, and one stalled at its rename.
- Game files that are cut short, doubled, linked, moved or replaced in play, or have CR LF. Odd names,
  folders, pipes, devices, closed streams, extreme seeds, and the program piped into itself.
- The screen in a real terminal: resizing, suspending, pasting, stray keys, Ctrl-C and a hang-up.
- I didn't try files that the user may not read or write, since I ran as root.
