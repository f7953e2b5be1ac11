# Reviews

## 2027-01-07, at bc5cda7
**No bug found.** Everything below was run on the built server, with the example files unless it says otherwise.

### What was tried
- 15,000 random `limit`, target, `units` and `ground` commands from three clients, against an exact model, on a fast bench at three ground pressures. Many were at a limit or 0.001 from it. Every code and stored target matched.
- Seven ramps of about a minute at set rates, with leaks, other units and the slowest rates. None ran slow.
- Odd numbers and bytes, lines at the length limit, lines cut short, HTTP, and a line split across a 70 s wait.
- Tables and benches that were cut short, doubled, misspelled, linked or saved with a BOM or CRLF, and a table of 4 million rows (ready in 1.1 s).
- 14,935 waits interrupted at once (0.7 s), two million commands on one connection, `ground` during a flood (2 ms), a full server, a `ground` during a stall, and a restart.

### For the owner to decide
These could hurt a user, though none breaks a written rule. The likeliest come first.
1. **A script's last line is dropped without a word if it has no newline.** Send `altitude 300\nwait 60\nground` and close the sending side, as `nc -N` does with a file saved that way. Two answers come back, and the hoses stay at 300 ft. Running the line would be a risk too, since it may have been cut short, but it could get an error.
2. **A refused `limit` leaves the instrument unguarded** (the open question in NOTES.md). A second after `airspeed 400`, with the hoses at 39 kt, `limit airspeed 160` gets `error difference-limit` and the ramp carries on to 400 kt. A restart also lifts both limits, so a script that reconnects has its `airspeed 400` accepted.
3. **`report` can give an earlier test point's result.** After a check at 1000 ft, send `altitude 2000`, `wait 1`, `check 5`, `wait 60` and `report`. The check gets `error not-stable`, but `report` gives `ok seconds=5 …` from 1000 ft, and nothing in it says where it was taken.
4. **A leak check at exactly the airspeed limit fails, even with the example's small leaks.** After `limit airspeed 60`, `goto 1000 60`, `wait 60` and `check 10`, `report` gets `error check-abandoned`. At 59 kt a check finishes.
5. **`ground` doesn't stop a script that's between commands.** A sends `altitude 1000`, B sends `ground`, and A's `wait 60` then gets `ok state=stable altitude=0.0ft …`. A killed script also runs on: after `altitude 300`, `wait 60`, `altitude 30000`, `wait 600`, `ground` and a close, the hoses set off for 30,000 ft.
6. **A comment or a misspelled command drops the rest of a script.** With `# come down` before its closing `ground`, a script gets `error unknown-command` and the hoses stay up.
7. **After `ground`, a `goto` to ground pressure doesn't bring the rates back.** From 1000 ft, `rate altitude 100`, `ground` and `goto 0 0` descend at 6593 ft/min. The ticket for rates asked for that, but README.md also says "To come down at a rate, use `goto` or `altitude`".
8. **A full server takes only `ground`, and may be slow to.** `hold` gets `error server-full`. With 512 file descriptors and 400 silent newcomers ahead of it, `ground` took 5 s.

The owner has already accepted three more, which behave as NOTES.md says: the vent's step (89 Pa at once, where a tick may move 25 Pa), a leak under 0.3 Pa/min reading as 0, and 1 ft/min running 16% fast.
