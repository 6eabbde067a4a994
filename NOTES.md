# Notes

## Open questions
- **What if the battery is too tired ever to cover another shutdown?** SPEC.md says both that the cycle finishes and that power returns when the charge could cover a shutdown. The safer rule wins: the groups that can't be covered stay off until the battery is replaced or their load is lowered.
- **Is a shutdown committed for one group, or for all?** For all that have power, at the first warning. Later groups are still warned and cut if the mains returns before their turn.
- **Does an owner have to sign in?** No. Any caller may act on any group, so the server listens only on its own machine.
- **Should past discharges outlive the server?** They don't. Each start is a new unit, so that a test run can be repeated.

## Rules that must always hold
1. My group is warned at least its shutdown time before a planned cut.
2. The unit is never on bypass while the mains is out of tolerance.
3. Once a shutdown is committed, my group goes off and comes on again, even if the mains returns.
4. My group is never cut ahead of one that should go before it.
5. My group gets power only when the charge could cover another shutdown.
6. My group isn't warned while the unit could safely wait. If the unit knows its battery and the load doesn't rise, the battery lasts until my cut.
7. A discharge never makes the unit's idea of its battery worse, and a deep one makes it right.
