# Notes

## Open questions
SPEC.md leaves these to the cooperative. Each has the answer that the program gives today.

- **May the treasurer work out on which days a member worked?** No reply shows more than yearly totals, but the treasurer can compare them from one day to the next, or before and after backdating an agreement that weighs one date differently, which gives that date's exact minutes. Every member can see such an agreement. Preventing this would take totals that are shown late, and no backdating.
- **May a member work out the others' weighted time?** They see the cooperative's total, which in a cooperative of two gives away the other's. Trying many amounts as `?surplus` also shows when a leftover cent comes to them. In a cooperative of three, about 30 tries give both of the others' totals exactly. Preventing that would take keeping `?surplus` for the treasurer, or leaving the leftover cent out of what it shows a member.
- **Should time that's entered by hand have a limit?** A correction counts at once, whatever its length and even from before its owner joined. So a mistyped year credits every minute between, and moves everyone's shares. One that's over the limit could be held until it's confirmed.
- **How long is a day of leave?** Leave and on-call time count minute by minute, nights included. So a week of leave in one timer is 168 hours, and before the first agreement earns over four times what a 40-hour week does. An agreement could cap each day.
- **Should a confirmation say what it vouches for?** It covers all of the timer up to that moment, even if the start only arrives afterward and is weeks earlier. It could instead have to name the start and the end.
- **Whose clock orders corrections and discards?** Each device's own. So if one is four minutes ahead, another's discard in those four minutes is accepted but changes nothing, and its reply says `counted`. Going by arrival would let a device that was offline undo a later correction.
- **May the treasurer be trusted with an invitation's code?** They can use it first, and so hold that account and earn a share with it. The invitee finds that the code is refused. Preventing this would take mail, or another member's approval.
- **How much may one member store?** A full quota takes about 700 MB of memory, and timers are never removed. On a smaller server one member can fill it, and everyone's new timers then get 507 until it's given more. A lower quota would prevent that.
- **What holds before the first agreement?** Every kind of time weighs 1, the priorities are client work, internal duties, on-call time and leave, and the limit is 12 hours.
- **May an agreement be backdated?** Yes, since an assembly's decision is often recorded late. It then changes the weights and priorities of past days. Every member can see who recorded it and when.
- **Which chores are "unbilled"?** Internal duties. On-call time isn't counted as a chore.
- **What is a year?** A calendar year in Buenos Aires. A year is never closed, so a late correction still moves its shares.
- **Who gets a cent when remainders tie?** The member whose account is older, counting from their invitation.
- **Does a stop that arrives late release a held timer?** Yes, if it was pressed within the limit, as on a phone that was offline. The service believes the times that a member's devices report.
- **Does someone who has left keep their share?** Yes, for the time that they worked.
- **What if a member forgets their password?** There's no way back in. The service sends no mail, and a reset by the treasurer would let them read anyone's timers.

## Rules that must always hold
1. No minute of my time is credited twice. Where my timers overlap, the minute goes to the kind of time that we agreed comes first, and it isn't lost.
2. Our shares add up to the surplus exactly, and leftover cents go to the largest remainders.
3. A timer that I left running past the limit earns nothing until I confirm or correct it.
4. Each of my minutes is weighed by the agreement in force on its date.
5. Nobody else can read or change my timers. The treasurer sees only my yearly totals.
6. Only the treasurer records agreements and the surplus, and an agreement that has begun stays on record.
7. An event that the service has accepted is never lost, and sending it again changes nothing.
8. My timer's limit is the one in force on the date that it started, and it's fixed once the start has arrived.
9. Time that I've discarded or replaced by a later correction earns nothing.

## Other rules
- Seconds are dropped from a timer's start and end when its minutes are credited. The limit goes by the exact times, and a timer that ran for just the limit isn't held. Replies show a timer's times without fractions of a second.
- An agreement that's recorded after a timer's start has arrived neither holds nor releases it.
- A second, different start for a timer gets 409. Confirming or discarding an unknown timer gets 404.
- Of two corrections or discards with the same `at`, the one that arrives later wins. Only a correction brings back a discarded timer.
- A time can't be before 1970, or over five minutes ahead of the server's clock. So leave is entered after it's taken.
- An agreement can be withdrawn until 23:55 on the day before its date. From then on it counts as begun, since a device that's ahead may have started a timer under it.
- Of two agreements with the same date, the one that was recorded later holds.
- A weight is from 0 to 100 with two decimal places, and a limit is from a minute to 366 days. A surplus is from 0 to 9,999,999,999,999.99, so a loss isn't shared out.
- `share` is null if there's no surplus, or if nobody has weighted time in that year.
- `held_timers` in a yearly report counts the member's held timers of every year.
- The chores report leaves out anyone who has no credited time in the year apart from leave.
- An invitation's code works once, for seven days. Inviting the same name again gives a new one, until they've joined. An invitee who was shut out has to be let back in first.
- The treasurer is a member too, and can't shut themselves out.
- A timer that has 50 events takes a new one only if that releases it, is its first correction or discards it, and none once it's discarded. Others get 409. To correct it again, discard it and enter the time under a new id.
- A member may have 100,000 timers, and the cooperative 1,000 agreements. More get 409. A timer's id and a device's name have 1 to 64 bytes. An id can't be `.` or `..`, or have a slash or a control character.
