# Notes

## Rules that must always hold
1. My group is warned at least its shutdown time before a planned cut. It's `CUT` exactly when it loses power at the time in its warning, and `DROPPED` only before that, or with no warning.
2. The unit is never on bypass while the mains is out of tolerance.
3. Once a shutdown is committed, my group goes off and comes on again, even if the mains returns. Where that clashes with rule 5, rule 5 wins.
4. My group is never cut ahead of one that should go before it. Unless the shutdown is hurried, it's never warned while a lower stage still has power.
5. My group gets power only when the charge could cover another shutdown.
6. Only a drill warns my group while the unit could safely wait, and it gives the same notice, order and off-and-on cycle as any other shutdown.
7. If the unit knows its battery and the load doesn't rise, the battery lasts until my cut.
8. A discharge never makes the unit's idea of its battery worse, and a deep one makes it right.
9. A group that has never had power never keeps mine from coming back after a shutdown, unless the battery is `ok` and an injected overload lasts.
10. My group is `clean` exactly when its `DONE` was accepted after its warning, in less than its shutdown time, and while it still had power. A report passes only if every group in it is `clean`, and a drill's has every group that was registered as it began. A pass or fail never changes.
11. A `DONE` never changes when any group is warned, cut or restored, and one that names a warning never counts for another.
12. After `NOTICE` replies `OK`, my group has the shutdown time that I asked for, and nothing else in any group's terms has changed. By itself, it never takes power from a group, or lets a trip drop one that would have been cut as planned.
13. Watchers that have gone never keep a new client out, or hold up stopping the server.

## Other rules
- The last prudent moment is the last second at which a whole shutdown would leave 5% of the estimated capacity, and would shed an overload before it trips the unit. The unit doesn't know when a fault will end.
- A shutdown is committed for every group that has power, at the first warning, or a second before it in a drill. Later groups are still warned and cut if the mains returns before their turn.
- The unit decides after every second on the battery, even if the mains has just come back. In that case it may count on up to one second of its load from the 5%, so an outage that ends at the last prudent moment warns nobody, unless the 5% is too small to make up that second. A group may still be warned in the second that the mains returns, if the unit couldn't afford to wait through another fault.
- Groups in one stage are cut together, and each is warned its own shutdown time before that.
- A hurried shutdown warns everyone at once, so a quick group in a high stage may stop before a slow one that depends on it. It keeps the order of the cuts, but several stages may be cut in the same second.
- Warnings are issued only as a second passes, and never by a request itself.
- A group stays off for at least 10 seconds, and comes on only with good mains and no shutdown under way. One that has to wait holds back the lower stages, but not its own. Within a stage, the charge is offered first to the group that registered last. A new group waits in the same way, apart from the 10 seconds, and from the order that README.md gives for a weak battery.
- While the battery is `ok`, the order goes by stage alone, even during an overload. So my group waits for as long as the charge can't cover a new group in a higher stage together with that overload.
- A group that a full charge can't cover stays off until the battery is replaced or a load or a shutdown time is lowered, even though its shutdown then doesn't finish its cycle. If it has had power, so do all the lower stages. A drill isn't refused for that.
- Whether a full charge could bring a group back is judged without any injected overload, as `weak` is. So on a weak battery, new groups go on waiting while only an overload keeps an old one off.
- `REGISTER`, `LOAD` and `NOTICE` are refused if all groups together would exceed the rating, or need more than a new battery holds. Registering again with a group's current terms does nothing, and with other terms is refused.
- `NOTICE` moves no committed cut and no warning that has been issued. A group that's yet to be warned is warned its new time before its cut.
- During a committed shutdown, `NOTICE` gets `ERR committed` if the new time wouldn't fit between the group's warning and its cut. A warning that's yet to come is at least a second away, and no sooner than the cut of any lower stage that has power. It may be in the second of that cut.
- `NOTICE` gets `ERR low_charge` if it adds to what one more second and then a hurried shutdown would draw, with any injected overload, and the estimated charge is less than that. This holds on good mains too, since they could fail at once.
- So a `NOTICE` that's accepted can use up the 5%, or have the next shutdown hurried. It can also leave too little time to shed an overload that comes later, or that's on bypass until the mains fails.
- `NOTICE`'s refusals come in the order `over_capacity`, `committed`, `low_charge`, `overloaded`.
- `LOAD` says what a group really draws, so it isn't refused for a low charge or an overload, and can get groups dropped.
- The report that's under way takes a group's new time only if the group still has power and hasn't been warned.
- The unit measures its battery as each quarter of the real capacity is used. The first moves its estimate a quarter of the way to the truth, the second half the way, and the others all the way.
- A battery that the unit overrates can drop a group, and a `HEALTH` late in an outage can leave no notice at all.
- A battery that has got better may go unnoticed until `REPLACE`, since the unit can shut down before it has used a quarter.
- The battery charges whenever the mains is good, on bypass too, at a rate that fills a new one in an hour.
- `HEALTH` is refused if the battery is already further from full than its new capacity.
- A load over the rating moves the unit to bypass while the mains is good, and `BYPASS OFF` is then refused. Bad mains ends a manual bypass, which doesn't resume.
- An injected overload draws only while some group has power, but always counts toward the charge that a group needs to come on.
- An overload that has ended isn't planned for. So `OVERLOAD 1400 1`, sent every second of an outage, can run a known battery flat under a group.
- If an overload without mains can't be shed in the minute before a trip, the unit commits after one second, so even a two-second sag then cycles every group.
- A new mains fault or overload replaces the last of its kind, with its timer.
- A `DONE` in the second of a cut or a drop comes after it, since power is lost as that second begins.
- The time in a `DONE` is digits alone, of any length. With a sign it gets `ERR bad_arguments`, as any other number does.
- A group that has been removed is an unknown name to `DONE`, though its reports still show it.
- `REPORT 0` gets `ERR no_such_report`, like any other number that isn't kept.
- The clock never makes up for lost real time, so it runs slightly slow.
- Nobody signs in, so any caller may act on any group. Nothing is saved, so each start is a new unit.
- A second `WATCH` replaces the first, once all the events that the first asked for have been sent.
- A watcher that falls over 4,096 events behind gets `ERR fell_behind`, and is disconnected. A connection that isn't watching is closed after an hour of silence.
- A watcher that has gone counts toward the limit on those that only listen until an event or TCP keepalive shows that it has, which takes about two minutes with no events.
