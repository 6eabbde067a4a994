# Backup Power Unit
This is a TCP server that plays an uninterruptible power supply, so that you can test shutdown scripts without pulling a plug.

You register your machines as an outlet *group*, and say how many seconds they need to shut down. The unit warns the group that long before it cuts the group's power, and your script tells the unit when it has finished. A *drill* runs such a shutdown on request, and its *report* says who finished in time.

You can also inject sags, outages and overloads. The unit then learns how tired its battery is, warns each group as late as is prudent, cuts power in order, and restores it when the charge could cover another shutdown. The power is all simulated, so nothing real is ever switched off.

## Find out whether your script finishes in time
You need Stet, bash and three terminals in this folder. Lines that begin with `$` are what you type.

### 1. Start the unit
In the first terminal, build the server and leave it running.

    $ stet build
    $ tmp/main --port 7000
    listening on 127.0.0.1:7000

### 2. Start the owner's script
Save this as owner.sh, and put your own shutdown commands where the comment says. It registers a group named web, which draws 900 watts, needs 30 seconds and is in stage 1. It then waits for its warning, does the work, and says `DONE`.

    fail() { echo "$1" >&2; exit 1; }
    next_line() {
      read -r line <&3 || fail "lost the connection to the unit"
      [[ $line != ERR* ]] || fail "$line"
    }
    trap : PIPE  # If a write fails, the next read says why.

    exec 3<>/dev/tcp/127.0.0.1/7000 || fail "can't connect to the unit"
    printf 'REGISTER web 900 30 1\nWATCH web\n' >&3
    until next_line; [[ $line =~ ([0-9]+)" WARN web " || $line =~ warned_at=([0-9]+) ]]; do :; done
    warned_at=${BASH_REMATCH[1]}

    echo "shutting down"  # Your own work goes here.

    printf 'DONE web %s\nQUIT\n' "$warned_at" >&3
    until next_line; [ "$line" = OK ]; do
      if [[ $line == *" DONE web "* ]]; then echo "$line"; fi
    done

Run it in the second terminal. It prints nothing until it's warned.

    $ bash owner.sh

It exits with 0 only once its `DONE` has been accepted, whatever the verdict. If it can't connect, gets an `ERR` or loses the connection, it says why and exits with 1. If its group is removed, it goes on waiting.

### 3. Run a drill
Save this as drill.sh. It starts a shutdown now, waits until every group has been cut, and prints a line for each.

    exec 3<>/dev/tcp/127.0.0.1/7000 || exit 2
    echo DRILL >&3
    read -r ok report <&3 && [ "$ok" = OK ] || exit 2
    while sleep 1; do
      echo "REPORT ${report#report=}" >&3
      read -r ok _ _ _ result groups <&3 && [ "$ok" = OK ] || exit 2
      rows=$(head -n "${groups#groups=}" <&3)
      [ "$result" = result=pending ] || break
    done
    echo "$rows"
    [ "$result" = result=pass ]

Run it in the third terminal. It takes a little over 30 seconds, since the unit gives web its whole time.

    $ bash drill.sh; echo "exit code $?"
    RESULT name=web shutdown=30 warned_at=9 off_at=39 took=0 verdict=clean
    exit code 0

Meanwhile, the owner's script has printed this and ended. Your times will differ, since they count from when the server started.

    shutting down
    EVENT 9 DONE web took=0 verdict=clean

### 4. Read the result
The verdict `clean` means that your script finished in time, and `took` is how many seconds it needed. A script that's still at work when its power is cut is `silent`, and becomes `late` once it says `DONE`. A group that had no power as the drill began is `skipped`.

The drill script exits with 0 only if every group is `clean`. It exits with 1 for a failed drill, and with 2 if it's refused or has no connection.

To see a failure, make the work `sleep 35` and repeat steps 2 and 3. Wait 10 seconds after a drill before you start the next, so that web has its power back. Ctrl-C stops the server.

## Talk to the unit by hand
The server listens on 127.0.0.1, has no sign-in, and saves nothing. `--rated-watts` (3000) and `--battery-wh` (500) size the unit. `--speed` is simulated seconds for each real one, and is 1 by default, which gives a script its notice in real seconds. At 0, only `ADVANCE` moves the clock.

Each example below needs a new server with its clock stopped.

    $ tmp/main --port 7000 --speed 0

Connect from another terminal with `nc 127.0.0.1 7000`, or with bash alone as below. To leave, send `QUIT` and press Ctrl-D.

    $ bash -c 'exec 3<>/dev/tcp/127.0.0.1/7000; cat <&3 & cat >&3'

Lines that begin with `>` are what you send, without the `>`.

### A drill, step by step
Web's script takes 12 seconds, which is in time. Db's takes 125, which isn't.

    > REGISTER web 900 30 1
    OK
    > REGISTER db 600 120 2
    OK
    > WATCH
    OK
    > DRILL
    EVENT 0 COMMITTED ends_at=151
    OK report=1
    > ADVANCE 13
    EVENT 1 WARN web cut_at=31
    OK time=13
    > DONE web 1
    EVENT 13 DONE web took=12 verdict=clean
    OK
    > ADVANCE 143
    EVENT 31 CUT web
    EVENT 31 WARN db cut_at=151
    EVENT 151 CUT db
    OK time=156
    > DONE db 31
    EVENT 156 DONE db took=125 verdict=late
    OK
    > REPORT
    OK report=1 cause=drill began=0 result=fail groups=2
    RESULT name=web shutdown=30 warned_at=1 off_at=31 took=12 verdict=clean
    RESULT name=db shutdown=120 warned_at=31 off_at=151 took=125 verdict=late

### An outage on a tired battery
The battery holds 60% of what the unit thinks. The unit finds that out as it discharges, and finishes its shutdown though the mains returns.

    > REGISTER web 900 30 1
    OK
    > REGISTER db 600 120 2
    OK
    > HEALTH 60
    OK
    > WATCH
    OK
    > OUTAGE 640
    EVENT 0 SOURCE battery
    OK
    > BYPASS ON
    ERR out_of_tolerance the mains is out of tolerance
    > STATUS
    OK time=0 source=battery volts=0 load=1500 overload=0 rated=3000 charge=100 capacity_wh=500 runtime=1200 battery=ok committed=false
    > ADVANCE 900
    EVENT 180 REVISED capacity_wh=450 runtime=900
    EVENT 360 REVISED capacity_wh=375 runtime=540
    EVENT 540 REVISED capacity_wh=300 runtime=180
    EVENT 606 COMMITTED ends_at=756
    EVENT 606 WARN web cut_at=636
    EVENT 636 CUT web
    EVENT 636 WARN db cut_at=756
    EVENT 640 SOURCE mains
    EVENT 756 CUT db
    EVENT 766 ON db
    EVENT 766 ON web
    OK time=900

## Requests
A request is a line of up to 256 bytes, and its reply is `OK …` or `ERR word explanation`. A refused request changes nothing, and the words are listed under Errors. Times are simulated seconds.

| Request | What it does |
|-|-|
| `REGISTER name watts shutdown stage` | Adds a group, up to 64. It needs `shutdown` seconds of warning (1 to 3600). Stages go from 1 to 9, and the lowest is cut first and restored last. A name is up to 32 of `a-z 0-9 - _ .` |
| `LOAD name watts` | Says what a group really draws. It isn't refused for a low charge or an overload, so it can get groups dropped |
| `NOTICE name seconds` | Changes a group's shutdown time (1 to 3600), as the next section says |
| `REMOVE name` | Unplugs a group, unless a committed shutdown has yet to cut it |
| `MAINS volts [seconds]` | Sets the mains (0 to 400). It's in tolerance from 207 to 253. After `seconds` (up to 86400) it goes back to 230 |
| `SAG [seconds]`, `OUTAGE [seconds]` | The same, with 180 and 0 volts |
| `OVERLOAD watts [seconds]` | Draws that much beside the groups (up to 1000000). 0 ends it |
| `HEALTH percent` | Sets how much of its nameplate the battery really holds (1 to 100). The unit isn't told |
| `REPLACE` | Fits a new, full battery, and resets the estimate |
| `BYPASS ON`, `BYPASS OFF` | Transfers to bypass or back |
| `DRILL` | Commits a shutdown of every group that has power, whatever the source. Its first warning comes a second later, and it's then like any other. The reply is `OK report=n` |
| `DONE name [warned_at]` | Says that the group's script has finished. `warned_at` is the time of the `WARN` event that it answers |
| `ADVANCE seconds` | Lets up to a day pass at once |
| `SPEED n` | Sets the clock's speed (0 to 100) |
| `STATUS` | Shows the unit. `charge` (a percent), `capacity_wh` and `runtime` are its estimates. With no load, `runtime` is `none` |
| `GROUP name`, `GROUPS` | Shows one group, or a count and then a line for each. A `state` is `on`, `warned` or `off` |
| `REPORT [n]` | Shows that report, or the latest |
| `WATCH [name]` | Starts sending events. With a name, it replies as `GROUP` does, and leaves out other groups' events |
| `QUIT` | Closes the connection |

## Changing a shutdown time
`NOTICE` leaves a group's power alone, and moves no committed cut and no warning that has been issued. A group that's yet to be warned is warned its new time before its cut.

It's refused with the first of these that applies:
1. It gets `ERR over_capacity` if even a new battery couldn't then cover a shutdown of all the groups.
2. It gets `ERR committed` if a shutdown is committed, and the new time wouldn't fit between the group's warning and its cut. A warning that's yet to come is at least a second away, and no sooner than the cut of any lower stage that has power. It may be in the second of that cut.
3. It gets `ERR low_charge` if it adds to what one more second and then a hurried shutdown would draw, with any injected overload, and the estimated charge is less than that. This holds on good mains too, since they could fail at once.
4. It gets `ERR overloaded` if it's a longer time for a group that has power, while the unit is overloaded without mains.

## Connections and their limits
A client that closes its sending side gets its replies and is closed, unless it's watching. A watcher goes on getting its events, so you can pipe `WATCH web` into a client. The server can't always tell such a watcher from one that has gone, so it keeps **up to 1,000** of them, and fewer once three quarters of its connections are in use. Beyond that, the one that has only listened for longest gets `ERR displaced` and is closed. A watcher that keeps its sending side open is never displaced.

- A request with no newline isn't carried out, and gets no reply.
- Half a line closes the connection after 60 seconds, with no `ERR`, even if you're watching.
- A client that closes altogether without reading may lose the requests that it had queued. So read your replies, or close only your sending side.

## Errors
A script should go by the word that follows `ERR`. The explanation after it is for people.

| Word | When you get it |
|-|-|
| `bad_arguments` | An argument is missing, extra or out of range. |
| `no_such_group` | No group has that name. |
| `name_taken` | `REGISTER` names a group that's registered on other terms. Registering again on its current terms does nothing, and gets `OK`. |
| `too_many_groups` | `REGISTER` would add a 65th group. |
| `over_rating` | After that `REGISTER` or `LOAD`, all the groups together would draw more than the unit's rating. |
| `over_capacity` | After that `REGISTER`, `LOAD` or `NOTICE`, even a new battery couldn't cover a shutdown of all the groups. |
| `committed` | A shutdown is under way, and you sent a `DRILL`, a `REMOVE` of a group that it has yet to cut, or a `NOTICE` that doesn't fit its timetable. |
| `low_charge` | The charge wouldn't last for the time that a `NOTICE` asks for. |
| `overloaded` | An overload stands in the way of a `NOTICE`, or you sent `BYPASS OFF` while an overload has the unit on bypass. |
| `out_of_tolerance` | You sent `BYPASS ON` while the mains is out of tolerance. |
| `already_drawn` | The battery is already further from full than the capacity that `HEALTH` would give it. |
| `no_power` | You sent `DRILL` while no group has power. |
| `not_warned` | `DONE` answers no warning in the latest report. |
| `no_such_report` | No report with that number is kept, or there's none yet. |

The server closes the connection after any of these:

| Word | When you get it |
|-|-|
| `unknown_command` | The line isn't a command, or is empty. |
| `too_long` | The line has more than 256 bytes before its ending. |
| `full` | The server has no room for another connection. |
| `fell_behind` | You're watching, and have fallen over 4,096 events behind. |
| `displaced` | You're a watcher that only listens, and your place is needed. |

## Events
Each line begins `EVENT time`. Those that a request causes arrive before its reply.

| Event | What it means |
|-|-|
| `SOURCE mains`, `battery` or `bypass` | The unit has transferred |
| `BYPASS refused` | It's overloaded with bad mains, and trips if that lasts over 60 seconds |
| `REVISED capacity_wh=… runtime=…` | It has a new estimate of its battery |
| `BATTERY weak` or `ok` | Whether a full charge would cover a shutdown of every group |
| `COMMITTED ends_at=…` | Every group that has power will be cut, even if the mains returns. Each stage begins when the one before is cut. A later `NOTICE` can move a group's warning, but never ahead of a lower stage's cut |
| `HURRIED ends_at=…` | That shutdown would no longer finish, so the remaining groups are warned at once |
| `WARN name cut_at=…` | Shut down now |
| `DONE name took=… verdict=…` | Its script has finished, that many seconds after its warning |
| `CUT name` | The planned cut, even if the unit trips or the battery runs flat in that same second |
| `DROPPED name reason=…` | Power was lost ahead of any planned cut, to a `flat_battery` or an `overload` |
| `ON name`, `REMOVED name` | The group has power, or is gone |

## Reports
A report begins whenever a shutdown is committed, or groups are dropped with none committed. A drill's covers every group that's registered just then, and a fault's covers those that had power. They're in the order of `GROUPS`, and stay even if they're later removed. Reports are numbered from 1, and the latest 100 are kept.

`cause` is `drill` or `fault`, by how it began. `shutdown` is the time that the group had when it was warned, so a later `NOTICE` counts from the next report. `off_at` is when the group was cut or dropped, and what hasn't happened is `none`. `result` is `pending` until all its groups that had power have lost it. It's then `pass` if every group is `clean`, and otherwise `fail`. "A drill, step by step" above ends with one.

| Verdict | The first that fits |
|-|-|
| `skipped` | It had no power as the drill began, so its script wasn't tried. Its row keeps the shutdown time that it had then, and never changes |
| `dropped` | It was dropped before any `DONE` |
| `clean` | `took` is less than its shutdown time |
| `late` | `took` is its shutdown time or more, even if a hurried shutdown left it power for longer |
| `silent` | It was cut, and hasn't said `DONE` |
| `pending` | Otherwise |

`DONE` counts for the latest report alone, even after the group has lost power or come on again. A repeat changes nothing. It gets `ERR not_warned` if the group hasn't been warned in that report, or has since been removed and registered again.

**Give `warned_at`.** If it isn't the time of the group's warning in that report, `DONE` gets `ERR not_warned` and changes nothing. Without it, a slow script's `DONE` may be credited to a later warning, so that a drill which is retried passes.

## The order in which power returns
Groups come on from the highest stage down, each when the charge covers it, and one that has to wait holds back the lower stages.

While the battery is `weak`, the groups that have had power go first, as if the others weren't registered. The others follow once no more of the former could come back even on a full charge. A group that's removed and registered again has never had power.

## What's proved
These rules follow from claims that Stet proves for every input, except where one says "only tested". They hold for the simulated unit and its reports, in simulated seconds. They assume that a refused request changes nothing, which is only tested.

The unit's estimate *covers* a shutdown if it would carry the groups and any injected overload for one more second and then through every stage in turn, and leave 5% of the estimated capacity.

**Warnings and cuts**
- A group is cut only at the time in its warning, and at least its shutdown time after that warning was issued. Otherwise it loses power only if it's removed, or if the mains is bad and the battery runs flat or an overload trips the unit.
- A group that loses power as time passes gets `CUT` if that's at the time in its warning, and `DROPPED` if it's earlier or there was no warning. Neither is announced at any other time.
- When a group is cut, no group in the same or a lower stage keeps its power. A group is warned only once no lower stage has power, whatever `NOTICE` is accepted, unless `HURRIED` is announced in that second.
- No request cancels a committed shutdown or delays its cuts, and no cut is ever overdue. The shutdown ends only when every group is off.
- Apart from a drill, the unit commits a shutdown only after a second on its battery, and only if its estimate can't cover one or it's overloaded without mains. It always commits if a second ends with bad mains, a group with power, and an estimate that can't cover one.

**Requests**
- `BYPASS ON` is refused exactly when the mains is out of tolerance, and that's exactly when the unit is on its battery.
- `DRILL` is accepted exactly when a group has power and no shutdown is under way. It warns nobody itself, and its timetable starts a second later and takes each stage in turn. What's said here of any shutdown holds for it too.
- After a `NOTICE` is accepted, the group has that shutdown time. Nothing else in any group's terms or place has changed, and no group has lost its power or its warning. No other request changes a group's shutdown time.
- `DONE` changes nothing in the unit, nor the clock's speed.

**The battery and overloads**
- A new unit's battery never runs flat under a group, however the mains comes and goes and whatever `NOTICE` is accepted. A `HEALTH` ends that promise, and so does a `LOAD` or `OVERLOAD` that raises the watts. It holds again once every group is off and the unit doesn't overrate its battery.
- The unit trips only after more than 60 unbroken seconds of overload without mains. The count starts afresh when the overload ends or the mains returns. A shutdown may not finish before a trip.
- While the unit is overloaded without mains, no `NOTICE` or other request puts off the soonest time at which a stage could be cut. That the unit then commits and hurries in time, so that a `NOTICE` gets nobody dropped, is only tested.
- A discharge never moves the estimate of the battery further from the truth. The estimate is exact as a discharge reaches three quarters of the real capacity, or all of it.

**Getting power back**
- A group comes on only with good mains, no shutdown under way, its turn in the order above, and an estimate that covers a shutdown of all that then have power. Once it has been off for 10 seconds, or if it has never had power, it comes on as soon as all four hold.
- If the unit is left alone with good mains, no injected overload and a battery that isn't `weak`, every group is on an hour later, or 10 seconds after the committed shutdown ends if that's later. On a weak battery, that still holds for every group that has had power, if a full charge would cover those alone.

**Reports**

These go by what a report has recorded: its groups, their shutdown times, their warnings and their losses of power. Recording those is only tested.
- A `DONE` that gives any time but that of the group's warning is refused, and leaves the report as it was.
- A group is `clean` exactly when the first `DONE` that it had accepted came after its warning, in less than the shutdown time that the report shows, and while it still had power.
- A report is `pending` until all its groups have lost power, apart from any that are `skipped`. It then passes exactly when every group is `clean`, so never with one `skipped`. Of the groups that it covers, a drill skips exactly those that had no power. A pass or fail never changes, and nor does a `skipped` row.

## What's only tested
Tests try the rest on chosen examples and generated histories, so a rare case could still be wrong.
- **Shutdowns.** It's only tested how close to a trip the unit commits, when it hurries a shutdown, and how much of the 5% it counts on in the second that the mains returns. So is that a trip or a flat battery does take the groups' power, and the reason that `DROPPED` gives.
- **Refusals.** It's only tested that `NOTICE` is refused only when it has to be, and with which error. So is when `REGISTER`, `LOAD` and `HEALTH` are refused.
- **Events.** Only a warning, a cut and a drop are proved to produce their events. The others are tested.
- **The battery and the mains.** It's only tested that `HEALTH` and `REPLACE` give the battery that was asked for, and how far a shallow discharge moves the estimate. So are the runtime figure, and when a bypass or a timed fault ends.
- **Reports.** It's only tested when a report begins, whom it covers, which times it records and which shutdown time it judges by. So are its verdicts other than `clean` and `skipped`, which report a `DONE` goes to, and which reports are kept.
- **Everything outside the simulated unit.** The protocol, the delivery of events, the limit on watchers that only listen and the pace of the real clock are only tested. So are the scripts and the examples on this page, which the tests run as they're written.

## The code
`stet test --scripts` runs the tests, and `stet prove` checks the claims, which are the rules that are written in the code. NOTES.md has the rules that must always hold, and the fine points of the unit's behavior.

**The simulation,** in src/, never waits or reads a clock, and is the place to start reading.
- **unit** joins the **mains**, the real **battery**, the **gauge** that estimates it, and any injected **fault**. `Unit.apply` carries out a request, and `Unit.tick` lets a second pass. Each returns a list of what has happened, and **event** has the kinds.
- The **sequencer** switches each **group**. Its parts in src/sequencer/ are **registration**, **shutdowns** and **restoring**.
- A **plan** is a shutdown's timetable, and an **outlook** says whether one can be afforded.
- The **logbook** writes each **report** from the unit's events, each `NOTICE` and each `DONE`.

**The server** starts in **main**.
- **talk**, **requests** and **replies** speak the protocol, and **refusal** has a row for every `ERR` line.
- **state** and its **journal** of events are what connections share.
- **places** limits the watchers that only listen, and **pace** runs the clock.

**The proofs** take their terms from **promises**, **costs**, **unit_terms** and **sequencer/terms**. src/proofs/ has the longer arguments.

**The tests** are of four kinds.
- src/unit.tests tells stories about the simulation.
- src/rules.tests judges generated histories against the plain battery in model.tests, and state.tests judges their reports. Both name their groups from racks.tests.
- src/scenes/ runs the real main on a simulated network, with a file for each subject. Their shared helpers are in src/main.tests.
- The scripts in test/ run the built server, at its largest sizes and with the examples on this page.
