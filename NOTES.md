# Notes

## Rules that must always hold
1. My group is warned at least its shutdown time before a planned cut. It's `CUT` exactly when it loses power at the time in its warning, and `DROPPED` only before that, or with no warning.
2. The unit is never on bypass while the mains is out of tolerance.
3. Once a shutdown is committed, my group goes off and comes on again, even if the mains returns. Where that clashes with rule 5, rule 5 wins.
4. My group is never cut ahead of one that should go before it. Unless the shutdown is hurried, it's never warned while a lower stage still has power.
5. My group gets power only when the charge could cover another shutdown.
6. Only a drill warns my group while the unit could safely wait, and it gives the same notice, order and off-and-on cycle as any other shutdown.
7. If the unit knows its battery and the load doesn't rise, the battery lasts until my cut.
8. A discharge never makes the unit's idea of its battery worse, and a deep one makes it right.
9. A group that has never had power never keeps mine from coming back after a shutdown, unless the battery is `ok` and an injected overload lasts.
10. My group is `clean` exactly when its `DONE` was accepted after its warning, in less than its shutdown time, and while it still had power. A report passes only if every group in it is `clean`, and a drill's has every group that was registered as it began. A pass or fail never changes.
11. A `DONE` never changes when any group is warned, cut or restored, and one that names a warning never counts for another.
12. After `NOTICE` replies `OK`, my group has the shutdown time that I asked for, and nothing else in any group's terms has changed. By itself, it never takes power from a group, or lets a trip drop one that would have been cut as planned.
13. Watchers that have gone never keep a new client out, or hold up stopping the server.

## Other rules
SPEC.md and README.md give the main ones, and they aren't repeated here.

### Shutdowns
- The last prudent moment is the last second at which a whole shutdown would leave 5% of the estimated capacity, and would shed an overload before it trips the unit. The unit doesn't know when a fault will end.
- The unit decides after every second on the battery, even if the mains has just come back. In that case it may count on up to one second of its load from the 5%, so an outage that ends at the last prudent moment warns nobody, unless the 5% is too small to make up that second. A group may still be warned in the second that the mains returns, if the unit couldn't afford to wait through another fault.
- Warnings are issued only as a second passes, and never by a request itself. Apart from a drill, the first comes as the shutdown is committed.
- Groups in one stage are cut together, and each is warned its own shutdown time before that.
- In a hurried shutdown, a quick group in a high stage may stop before a slow one that depends on it, and several stages may be cut in the same second.
- A `NOTICE` that's accepted can use up the 5%, or have the next shutdown hurried. It can also leave too little time to shed an overload that comes later, or that's on bypass until the mains fails.

### Getting power back
- A group that has to wait doesn't hold back its own stage. Within a stage, the charge is offered first to the group that registered last.
- A group that a full charge can't cover stays off until the battery is replaced or a load or a shutdown time is lowered, even though its shutdown then doesn't finish its cycle. If it has had power, so do all the lower stages.
- An injected overload draws only while some group has power, but always counts toward the charge that a group needs to come on. It doesn't count toward `weak`, or toward whether a full charge could bring a group back. So while it lasts, a new group in a higher stage can keep mine off if the battery is `ok`, and new groups go on waiting for an old one if it's `weak`.

### The battery
- It charges whenever the mains is good, on bypass too, at a rate that fills a new one in an hour.
- The unit measures it as each quarter of the real capacity is used. The first moves its estimate a quarter of the way to the truth, the second half the way, and the others all the way.
- One that the unit overrates can drop a group, and a `HEALTH` late in an outage can leave no notice at all. One that has got better may go unnoticed until `REPLACE`, since the unit can shut down before it has used a quarter.

### Faults and bypass
- A new mains fault or overload replaces the last of its kind, with its timer.
- A load over the rating moves the unit to bypass while the mains is good. Bad mains ends a manual bypass, which doesn't resume.
- An overload that has ended isn't planned for. So `OVERLOAD 1400 1`, sent every second of an outage, can run a known battery flat under a group.
- If an overload without mains can't be shed in the minute before a trip, the unit commits after one second, so even a two-second sag then cycles every group.

### Reports
- The report that's under way takes a group's new time from `NOTICE` only if the group still has power and hasn't been warned.
- A `DONE` in the second of a cut or a drop comes after it, since power is lost as that second begins.
- A group that has been removed is an unknown name to `DONE`.

### Connections and the clock
- A number is digits alone, so one with a sign gets `ERR bad_arguments`. The time in a `DONE` may be of any length, and `REPORT 0` gets `ERR no_such_report`.
- Any caller may act on any group.
- A second `WATCH` replaces the first, once all the events that the first asked for have been sent.
- A connection that isn't watching is closed after an hour of silence.
- A watcher that has gone counts toward the limit on those that only listen until an event or TCP keepalive shows that it has, which takes about two minutes with no events.
- The clock never makes up for lost real time, so it runs slightly slow.
