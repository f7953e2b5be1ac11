# Notes

## Open questions
None.

## Rules that must always hold
1. The static pressure and the difference between the hoses stay within the instrument's limits. Those are the bench file's, which no rate or `limit` can loosen, and any that a client has set, even during a leak check.
2. Only `limit` changes a limit, and it's refused if the hoses, their target or ground pressure is already beyond the new one.
3. Whatever rate is set, a ramp never moves a pressure faster than the instrument allows, or than the pump can manage against the leaks.
4. Apart from `ground`, and two counts of rounding, no tick of a ramp changes the altitude or the airspeed faster than the rate that I set.
5. I can always bring the hoses back to ground pressure, whatever leaks and whatever else is going on, and no rate slows `ground`.
6. Venting is refused until both hoses are near ground pressure.
7. Changing the units never alters a stored target, rate or limit, by even one count.
8. A reading is only called stable once both hoses have rested on their targets. A `wait` only answers `ok` with such a reading, at the target that stood when it began.
9. A leak check reports what the hoses did with the pump off for the whole time that I asked for, or else says that it was cut short. `report` never answers `ok` when my connection's latest `check` was refused.
10. Once my `hold`, `ground` or `vent` is accepted, nothing that was queued behind a wait then under way ever runs.
11. Nothing that a connection sent after a refused `limit` ever runs.
12. A line without its newline never runs, unless it's `ground`.

## Other rules
**Targets, limits and leaks**
- Where a target has several faults, its code is the first of `off-table`, `checking`, `static-limit`, `difference-limit` and `pump-range` that applies.
- Asking for the present target again doesn't restart the settling time.
- A limit that the pump couldn't reach is accepted. `limit` shows a limit through the table, as `target` does a target.
- A leak that the pump couldn't hold at the present pressures is refused.

**Rates and time**
- Where one rate is the tightest limit all the way, a ramp takes its distance divided by that rate, and at most 1% plus 0.3 s longer, against any leak that the pump has the strength for. Rounding may add or lose two counts in a tick on top of that, but never stalls a ramp.
- A rate's step is rounded up to a whole count, so the slowest rates run fast: 1 ft/min near the ground is 7 counts a tick and not 6.01. The pressure that follows along is rounded down, as in any ramp, and makes that up later.
- If the machine stalls, the simulation makes up the ticks that it missed, so that it keeps real time. It does that before it takes any command that arrived meanwhile.
- A wait whose time is up can still be interrupted until the server has noticed that, as after a stall.
- Nothing is saved, so a restart begins vented, already at rest, with no report, and with both rates and both limits at `max`.

**Numbers and units**
- Numbers have at most three decimal places. One in other units is rounded to 0.001 ft or kt before the table is read.
- Pressures and rates in the files go up to 1,000,000, and a rate there is at least 1 Pa/s. A leak is at most 60,000% a minute, which empties a hose in one tick.
- `units` reads all of its words. If one isn't a unit, the command is refused, and of two units of one kind the later wins.

**Connections**
- A connection has only its units and its record of a refused `check` to itself. So a client that reconnects gets the shared report again.
- A ramp or a leak check carries on when its client disconnects.
- The commands behind a `wait` that isn't interrupted still run once their client has closed the connection, so that `nc -N HOST PORT < script` works. The rest are dropped once a reply can't be delivered, so a killed script's closing `ground` may never run.
- A waiting client keeps its place in the server until its wait ends, even if it has closed its connection. One that has sent nothing yet may lose its place when the server fills.
- A client that isn't reading when it's interrupted, or has a `limit` refused, keeps its place, and gets its error when it reads on. It's cut off once it has read nothing for a minute.
- A connection is closed after an hour without a command, a minute of silence partway through a line, or a line of over 1024 bytes, with or without its newline. A line that's left unfinished by silence isn't run or answered, even if it's `ground`.
- A shutdown closes a waiting client's connection without an answer.
