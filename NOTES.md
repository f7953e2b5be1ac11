# Notes

## Open questions
None.

## Rules that must always hold
1. The pressure difference between the hoses stays within the instrument's limits, and so does the static pressure. Those include any that a client has set with `limit`.
2. A ramp never moves a pressure faster than the instrument allows, or than the pump can manage against the leaks.
3. Venting is refused until both hoses are near ground pressure.
4. Changing the display units never alters a stored target by even one count.
5. A reading is only called stable once both hoses have rested on their targets.
6. I can always bring the hoses back to ground pressure, whatever leaks and whatever else is going on.
7. A leak check reports what the hoses did with the pump off for the whole time that I asked for, or else says that it was cut short.
8. Once my `hold`, `ground` or `vent` is accepted, nothing that was queued behind a wait then under way ever runs.
9. A `wait` only answers `ok` with stable readings at the target that stood when it began.
10. Apart from `ground`, and two counts of rounding, no tick of a ramp changes the altitude or the airspeed faster than the rate that I set.
11. No rate lets a ramp break the instrument's or the pump's limits, or slows `ground`.
12. Changing the units never alters a stored rate.
13. Only `limit` changes a limit. `ground`, `vent` and a change of units never do.
14. No `limit` lets the hoses go anywhere that the bench file forbids.
15. A `limit` that the hoses, their target or ground pressure is already beyond is refused.
16. Nothing that a connection sent after a refused `limit` ever runs.
17. `report` never answers `ok` when my connection's latest `check` was refused.
18. A line without its newline never runs, unless it's `ground`.

## Other rules
- The vent evens out the hoses at once. The bench's vent window is the step that its owner accepts.
- A leak is rounded to a whole count in each tick, so one under 0.3 Pa/min reads as 0, however long the check.
- A ramp stalls where a leak matches the pump, and a leak that the pump couldn't hold at the present pressures is refused.
- Where one rate is the tightest limit all the way, a ramp takes its distance divided by that rate, and at most 1% plus 0.3 s longer, against any leak that the pump has the strength for. Rounding may add or lose two counts in a tick on top of that, but never stalls a ramp.
- A rate's step is rounded up to a whole count, so the slowest rates run fast: 1 ft/min near the ground is 7 counts a tick and not 6.01. The pressure that follows along is rounded down, as in any ramp, and makes that up later.
- `ground` ignores the rates until the stored target changes by a count or more, which a `hold` on the way down does too. Asking for ground pressure with `goto` keeps to them.
- The vent's step counts in `trend` until ten more ticks have run.
- The instrument's limits hold in a leak check too, which is abandoned before it would break one. That goes for a `limit` too, even one that's set during the check.
- A limit is stored as a pressure, and shown through the table as a target is. One that the pump couldn't reach is accepted.
- Each connection has its own units, and its own record of a refused `check`, so one that reconnects gets the shared report again. All else is shared, and nobody signs in.
- A target command closes the vent, even if it asks for ground pressure. `hold` and `ground` leave an open vent open.
- A leak stays as it was set until the next `leak` for that hose, and a check's outcome stays until the next check begins. A new target, a landing and the vent change neither.
- A ramp or a leak check carries on when its client disconnects. Nothing is saved, so a restart begins vented, already at rest, and with both rates and both limits at `max`.
- The commands behind a `wait` that isn't interrupted still run once their client has closed the connection, so that `nc -N HOST PORT < script` works. The rest are dropped once a reply can't be delivered, so a killed script's closing `ground` may never run.
- A wait whose time is up can still be interrupted until the server has noticed that, as after a stall. So what's behind it never runs after the `ground` that it raced with.
- A client that isn't reading when it's interrupted, or has a `limit` refused, keeps its place, and gets its error when it reads on. It's cut off once it has read nothing for a minute. Nothing that it queued runs either way.
- Asking for the present target again doesn't restart the settling time.
- If the machine stalls, the simulation makes up the ticks that it missed, so that it keeps real time. It does that before it takes any command that arrived meanwhile.
- `units` reads all of its words. If one isn't a unit, the command is refused and changes nothing, and of two units of one kind the later wins.
- Numbers have at most three decimal places. One in other units is rounded to 0.001 ft or kt before the table is read.
- Pressures and rates in the files go up to 1,000,000, and a rate there is at least 1 Pa/s. A wait or a check lasts a day at most, and a leak is at most 60,000% a minute, which empties a hose in one tick.
- A connection is closed after an hour without a command, a minute of silence partway through a line, or a line of over 1024 bytes, with or without its newline. A line that's left unfinished by silence isn't run or answered, even if it's `ground`. A shutdown closes a waiting client's connection without an answer.
- A waiting client keeps its place in the server until its wait ends, even if it has closed its connection.
