# Reviews

## 2027-01-07, at bc5cda7
**No bug found.** Everything below was run on the built server, with the example files unless it says otherwise.

### What was tried
- 15,000 random `limit`, target, `units` and `ground` commands from three clients, against an exact model, on a fast bench at three ground pressures. Many were at a limit or 0.001 from it. Every code and stored target matched.
- Seven ramps of about a minute at set rates, with leaks, other units and the slowest rates. None ran slow.
- Odd numbers and bytes, lines at the length limit, lines cut short, HTTP, and a line split across a 70 s wait.
- Tables and benches that were cut short, doubled, misspelled, linked or saved with a BOM or CRLF, and a table of 4 million rows (ready in 1.1 s).
- 14,935 waits interrupted at once (0.7 s), two million commands on one connection, `ground` during a flood (2 ms), a full server, a `ground` during a stall, and a restart.

### For the owner to decide
These could hurt a user, though none breaks a written rule. The likeliest come first.
1. **A script's last line is dropped without a word if it has no newline.** Send `altitude 300\nwait 60\nground` and close the sending side, as `nc -N` does with a file saved that way. Two answers come back, and the hoses stay at 300 ft. Running the line would be a risk too, since it may have been cut short, but it could get an error.
2. **A refused `limit` leaves the instrument unguarded** (the open question in NOTES.md). A second after `airspeed 400`, with the hoses at 39 kt, `limit airspeed 160` gets `error difference-limit` and the ramp carries on to 400 kt. A restart also lifts both limits, so a script that reconnects has its `airspeed 400` accepted.
3. **`report` can give an earlier test point's result.** After a check at 1000 ft, send `altitude 2000`, `wait 1`, `check 5`, `wait 60` and `report`. The check gets `error not-stable`, but `report` gives `ok seconds=5 …` from 1000 ft, and nothing in it says where it was taken.
4. **A leak check at exactly the airspeed limit fails, even with the example's small leaks.** After `limit airspeed 60`, `goto 1000 60`, `wait 60` and `check 10`, `report` gets `error check-abandoned`. At 59 kt a check finishes.
5. **`ground` doesn't stop a script that's between commands.** A sends `altitude 1000`, B sends `ground`, and A's `wait 60` then gets `ok state=stable altitude=0.0ft …`. A killed script also runs on: after `altitude 300`, `wait 60`, `altitude 30000`, `wait 600`, `ground` and a close, the hoses set off for 30,000 ft.
6. **A comment or a misspelled command drops the rest of a script.** With `# come down` before its closing `ground`, a script gets `error unknown-command` and the hoses stay up.
7. **After `ground`, a `goto` to ground pressure doesn't bring the rates back.** From 1000 ft, `rate altitude 100`, `ground` and `goto 0 0` descend at 6593 ft/min. The ticket for rates asked for that, but README.md also says "To come down at a rate, use `goto` or `altitude`".
8. **A full server takes only `ground`, and may be slow to.** `hold` gets `error server-full`. With 512 file descriptors and 400 silent newcomers ahead of it, `ground` took 5 s.

The owner has already accepted three more, which behave as NOTES.md says: the vent's step (89 Pa at once, where a tick may move 25 Pa), a leak under 0.3 Pa/min reading as 0, and 1 ft/min running 16% fast.

## 2027-01-07, at bf4553c
**No bug found.** This review looked where the one above didn't. Everything was run on the built server, with the example files unless it says otherwise.

### What was tried
- 40 random benches and uneven tables, with random leaks, rates and units, watching 44,000 ticks. No tick broke the instrument's limits. 688 leak checks and 7,240 trends matched a separate model, down to which checks were abandoned.
- An hour of real time: a 61-minute climb at 500 ft/min, `check 3650`, waits of over an hour, and an idle connection. Each ended on time, and memory stayed at 3.3 MB.
- 4,800 waits whose timeout or stable readings raced another client's `hold`, `ground`, `vent` or new target. Each interrupted client was closed, and got no further answer.
- Stalls of 15 s during a flood, and one of 70 s across a leak check, a wait and half a line. A second server on the same port, and a shutdown during a wait.
- 400,000 commands behind a wait, a million waits on one connection, 25 s of blank lines, and up to 20,000 unread answers ahead of a line that closes the connection. No answer was lost, and nor was any of 500 `ground`s from clients that hung up at once.
- Tables as a spreadsheet might save them (thousands marks, extra decimals, UTF-16, blank rows, extra or reordered columns), a bench with a repeated key, and ground pressures of 83,400 and 103,000 Pa. Each bad file in these was refused with a reason.

### For the owner to decide
These could hurt a user, though none breaks a written rule. The likeliest come first.
1. **A script that's sent whole runs on after a refused command.** With `limit airspeed 160kt` and then `airspeed 400`, the first gets `error usage` and the hoses go to 400 kt. After a refused `altitude 2000.0001`, `wait 60` gets `ok state=stable` at the earlier test point.
2. **`wait 60.0` gets `error usage`, so the script doesn't wait.** So do `wait 0.5` and `check 2.5`, while `altitude 1000.000000` is taken. No document says that seconds have to be whole, and NOTES.md says only that numbers have at most three decimal places.
3. **A table that's cut short inside its last number can load, and give wrong pressures without warning.** Put the altitude rows last, and end the file at `altitude,20000,4656` in place of `46563.2`. `altitude 19500` then aims at 26,602 Pa, which is about 32,700 ft, and `target` shows `altitude=19500.0ft`. The only sign is that the file has no last newline. A stray `"` at the start of one cell in a column of notes, with another ending a later one, silently drops the rows between them too.
4. **A rate doesn't hold until the hoses reach the table** (README.md names this gap). With a table that begins at 0 ft and a ground pressure of 103,000 Pa, `rate altitude 500` and `altitude 1000` climb 13 times too fast for the first 4 s, which could peg a vertical speed indicator. `trend` shows `altitude=off-table` meanwhile.
5. **A connection that's kept open just for `ground` can lose its place.** If it has sent nothing when the server fills (320 clients, with 512 file descriptors), it's turned away. Its `ground` three seconds later reads `error server-full`, and the target stays at 30,000 ft. A connection that has sent one command keeps its place.
6. **Rounding can make a ramp 12% slow, when the other rate is nearly as tight and only a few counts a tick.** From 49,000 ft, `rate airspeed 200`, `rate altitude 1` and `goto 49000.49 200` take 67 s. The airspeed rate is the tightest all the way, which gives 60.9 s at most. It isn't counted as a bug because the static pressure loses under a count a tick, and NOTES.md allows two.
