# Reviews

## 2027-01-08, at 4d26855
**No bug found.** All of this was tried on the built server, over TCP:
- The ticket's six cases, and `NOTICE` with a drill, a hurry, an overload, a weak battery and a group that's registered again. README.md's two scripts.
- 150,000 random requests on five sizes of battery. A throwaway referee checked every notice, the order of cuts, `GROUPS`, each report's rows, and that a refusal changed nothing. In the half with no `HEALTH`, `LOAD` or `OVERLOAD`, it also checked the charge, the second of each commit, and that nobody was dropped.
- Eight callers sending `NOTICE`, `DRILL` and `SPEED` through a drill in real time, and then a stop and a restart.
- Odd text, the line limit, half a request, an HTTP post, and the largest rating and battery.
- With 64 groups: 1,000 pipelined drills, of which a watcher missed no warning, and 10,000 pipelined `GROUPS`. The slowest `ADVANCE 86400` took 1.8 s, on a weak battery, and other callers waited for it.

### For the owner to decide
README.md or NOTES.md allows each of these, but they could hurt a user. Each was seen on a new server at speed 0. PAIR is `REGISTER web 900 30 1`, `REGISTER db 600 120 2`. TIRED is the ticket's fifth case: PAIR, `HEALTH 5`, `OUTAGE 100`, `ADVANCE 4000`, `NOTICE db 20`.

New with `NOTICE`:
1. **An accepted `NOTICE` can get another owner's group dropped.** `REGISTER web 900 10 1`, `REGISTER db 600 20 2`, `OVERLOAD 2500`, `OUTAGE`, `ADVANCE 20`, `NOTICE web 45`, `ADVANCE 100`. Both are warned of a cut at 66, and are `DROPPED` by the trip at 61. Without the `NOTICE`, both are cut as planned. Should it be refused, as it is for a lack of charge?
2. **It can warn a database before the group that needs it.** PAIR, `DRILL`, `NOTICE db 150`, `NOTICE web 5`, `ADVANCE 200` warns db at 1 and web at 26, with no `HURRIED`. With just the first `NOTICE`, both are warned at 1, and the drill can pass though db stops first.
3. **It can keep other groups off for good.** TIRED, `DRILL`, `ADVANCE 52`, `NOTICE db 200` gives `BATTERY weak` and `OK`. A day later, web is still off as well as db, with good mains and a full charge. So the shutdown never finishes its cycle, as SPEC.md says it should.
4. **It's refused in cases that the ticket doesn't list** (the first question in NOTES.md). After TIRED, `NOTICE db 120` gets `ERR low_charge` on good mains and a full charge, so db can't go back to the time that it just had. `LOAD db 2100` is accepted there, with `BATTERY weak`. PAIR, `DRILL`, `NOTICE web 45` gets `ERR committed`.

Older:

5. **An overrated battery drops groups.** PAIR, `HEALTH 20`, `OUTAGE`, `ADVANCE 2000` drops db 14 seconds before its cut. PAIR, `OUTAGE`, `ADVANCE 600`, `HEALTH 50`, `ADVANCE 10` drops both with no warning.
6. **A repeated one-second overload runs a known battery flat.** PAIR, `OUTAGE`, and then `OVERLOAD 1400 1`, `ADVANCE 1` over and over, drops db at 640, ahead of its cut at 699.
7. **A slow script can pass the next drill.** `REGISTER web 900 30 1`, `DRILL`, `ADVANCE 41`, `DRILL`, `ADVANCE 5`, `DONE web`, `ADVANCE 40`. If that `DONE` answers the first warning, the script took 45 seconds, but report 2 has `took=4` and passes.
8. **A new group can keep an old one off for as long as an overload lasts.** `REGISTER web 900 30 1`, `DRILL`, `ADVANCE 32`, `OVERLOAD 1000`, `REGISTER new 1 3000 2`, `ADVANCE 86400` leaves web off, with the battery `ok`.
9. **A short sag can cycle every group.** PAIR, `OVERLOAD 2500`, `SAG 2`, `ADVANCE 400` commits at 1, and hurries, so db is warned along with web. Two one-second sags also do it to a group that has just come on with barely enough charge.
10. **A better battery goes unnoticed.** PAIR, `HEALTH 20`, `OUTAGE 300`, `ADVANCE 5000`, `HEALTH 100`, `OUTAGE 1000`, `ADVANCE 5000` shuts down 150 seconds into an outage that the battery could have carried.
11. **Any caller may act on any group.** A `NOTICE` from someone else changes my warning, and no event tells me. `REMOVE` takes my power at once.
12. **A watcher can be cut off before its warning,** though it's told. One that only listens got `ERR displaced` after 1,005 others came and went, and one that stopped reading got `ERR fell_behind`.

## 2027-01-08, at c79cdb5
**No bug found.** This review looked where the one above didn't, also on the built server, over TCP:
- A million random requests, in 2,500 histories of up to eight groups, on nine sizes of unit down to 0 W and 1 Wh. A throwaway model, written after reading the docs and the code, predicted every reply and event, and `STATUS`, `GROUPS` and `REPORT` after each. That covers the order and second in which power returns, hurries, trips, the estimate, `runtime`, bypass, timed faults, verdicts and the choice of error. Nothing differed, and a watcher that only listened got the same events.
- A full server, at 160 connections: newcomers got `ERR full`, and a watcher that could still send kept its warning. Then 11,000 watchers came and went, and kept nobody out.
- The real clock. It ran 2% slow at speeds 10 and 100, with or without a flood of `STATUS`. Of 5,000 watchers, the first, middle and last each had their whole notice.
- 20,000 drills of 64 groups on one connection. Memory stayed under 5 MB, and a watcher that only listened got every warning.
- Connections that were silent for 150 seconds, bad options, a port in use, and a pause and a stop during a drill.
- Five layouts of 64 groups meant to make `ADVANCE 86400` slow. None took over 1.5 s. Seven in a row were all answered, and another caller waited 3 s.

### For the owner to decide
Nothing in the docs rules these out, but they could hurt a user. Each was seen on a new server, at speed 0 unless it says otherwise. The numbers and PAIR carry on from above.

13. **A drill can pass without trying every script.** PAIR, `HEALTH 5`, `OUTAGE 100`, `ADVANCE 4000`, `DRILL`, `ADVANCE 2`, `DONE db`, `ADVANCE 200` gives `result=pass groups=1`. Web was off, and the report doesn't mention it. The ticket for drills asks for that, but README.md's drill script is said to exit with 0 "only if every group's script finishes in time".
14. **An accepted `LOAD` can get another owner's group dropped.** `REGISTER web 100 60 1`, `REGISTER db 600 120 2`, `OUTAGE`, `ADVANCE 2280`, `LOAD web 2400`, `ADVANCE 200`. Web is cut as planned, but db is `DROPPED` at 2381, 20 seconds before its cut. Without the `LOAD`, both are cut as planned. Should it get `ERR low_charge`, as `NOTICE` does?
15. **README.md's owner's script hides its failures.** After someone's `REGISTER big 2500 30 1`, its own `REGISTER` is refused, and it goes on waiting and prints nothing. If the server stops, it exits with 0, though it was never warned.
16. **One new group can keep another off for good.** `REGISTER web 900 30 1`, `HEALTH 10`, `OUTAGE 300`, `ADVANCE 5000`, `REGISTER big 1000 600 9`, `REGISTER tiny 1 1 2`. A day later tiny is still off, behind big, which this battery can never cover. `REMOVE big` brings it on.
17. **A request can be lost with no error.** A client that sends `OUTAGE` with no newline and closes its sending side gets no reply, and the mains stays on. One that sent 3,000 `ADVANCE 1` and closed altogether, without reading, had only 817 carried out. All were when it closed just its sending side.
18. **A watcher can lose its connection over stray input.** One that sends `DO` and no more is closed 60 seconds later, with no `ERR`, so it misses its warning. Neither README.md nor NOTES.md gives that limit. An empty line closes it too, with `ERR unknown_command`.
19. **A stalled clock can pass a slow script.** At speed 1, `REGISTER web 1 3 1`, `DRILL`, and the server is paused for 6 seconds after the warning. `DONE web` then has `took=1`, and the drill passes. A caller that switches between `SPEED 1` and `SPEED 2` four times a second stops the clock as well.
20. **A short sag ends an outage that had no end.** PAIR, `OUTAGE`, `SAG 1`, `ADVANCE 2000` has the mains back at 1, and warns nobody. So one caller's fault can spoil another's test.
21. **An overload that draws nothing can keep every group off.** PAIR, `DRILL`, `ADVANCE 151`, `OVERLOAD 14000`, `ADVANCE 86400` leaves both off, with good mains, `load=0`, `charge=100` and `battery=ok`.
