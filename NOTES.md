# Notes

## Open questions
Each has the answer that the program gives today.

- **Should the upgrade end codes whose treasurer had already gone?** It doesn't. Earlier versions didn't save who made a code, and a restart that leaves the same treasurer ends none. So rule 18 covers only changes of treasurer from this version on. An older code lasts out its seven days, unless the treasurer invites that name again.

## Rules that must always hold
1. No minute of my time is credited twice. Where several of my timers cover a minute, it goes to the kind of time that we agreed comes first, and it isn't lost.
2. Every year's shares add up to its surplus exactly, none is negative, and leftover cents go to the largest remainders.
3. A timer that I left running past the limit earns nothing until I confirm or correct it, or move its start so that it's within its limit. A confirmation doesn't cover time that a later move adds.
4. Each of my minutes is weighed by the agreement in force on its date.
5. Nobody else can read or change my timers. The treasurer sees only my yearly totals, and my carried and payable minutes are as private as those.
6. Only the treasurer records agreements and the surplus or closes a year, and an agreement that has begun stays on record.
7. An event that the service has accepted is never lost, and sending it again changes nothing.
8. My timer's limit is the one in force on the date that I pressed start, and it's fixed once the start has arrived. A moved timer keeps its limit.
9. Time that I've discarded or replaced by a later correction earns nothing.
10. Leave earns only within the hours agreed for its date, and displaces nothing outside them. Any other minute that a counted timer of mine covers is credited exactly once.
11. What an earlier version saved keeps its status, its minutes and its shares. The only exception is that rules 14 and 17 hold of it too.
12. No new timer earns for longer than its limit unless I vouched for it, when its start was already on record or in the correction itself. For a correction, that's the limit when it arrived.
13. Once a year is closed, its surplus, totals and shares never change, whatever anyone does.
14. No minute of mine is paid twice or lost. Over the closed years and the next one, my payable minutes add up to what my timers earn in them, plus only what's still to be taken back. A year that closed with 0 counts as it stood at closing, and any other as it now stands.
15. Moving my timer's start never stops it, or changes its end or its kind.
16. Sending a move again, or the start that it replaced, changes nothing.
17. A confirmation never vouches for time before the start that its first reply showed.
18. No invitation's code outlasts a change of treasurer.

## Other rules
- Before the first agreement, every kind of time weighs 1, the priorities are client work, internal duties, on-call time and leave, the limit is 12 hours, and leave counts around the clock.
- An agreement may be backdated as far as the day after the latest closed year, and then changes the weights, priorities and leave hours of past days. Every member can see who recorded it and when.
- The unbilled chores are the internal duties. On-call time isn't one.
- A year is a calendar year in Buenos Aires. Until it's closed, a late correction still moves its shares.
- Minutes that can't be taken back are never written off. Someone who was paid for time that they later discard, and who then works no more, keeps negative `carried_minutes` in each following year.
- Minutes that are carried into a year that then closes with 0 count as paid or taken back, like the year's own.
- If an earlier version carried time from a year that closed with 0, and then closed the year that it went to, that's undone in the next open year. What was taken back is given back, and what was paid is taken back.
- In a closing, a null counts as 0.00 both in the approved amounts and in the report. An id that isn't in the report is refused even with 0.00, so in a repeat it gets `year_closed`.
- A closing's body may have 2 MB, which is room for over 30,000 members. Other writes wait while it's checked.
- A repeat of a closing gets the first reply even if it comes from a later treasurer.
- Someone who was invited before a year was closed, and joined after, isn't in that year. Asking with `?surplus` gets them `year_closed`, like anyone else, and not 404.
- When remainders tie, the cent goes to the member whose account is older, counting from their invitation.
- Someone who has left keeps their share for the time that they worked.
- The service believes the times that a member's devices report, even from before they joined. So a stop that arrives late releases a held timer, if it was pressed within the limit.
- Each device's own clock orders its corrections and discards, and the reply's status says what counts. If one device is four minutes ahead, another's discard in those minutes is accepted, but its reply says `counted`.
- Seconds are dropped from a timer's start and end when its minutes are credited. The limit goes by the exact times, and a timer that ran for just the limit isn't held. Replies show a timer's times without fractions of a second.
- An agreement that's recorded after a timer's start has arrived neither holds nor releases it.
- A correction is measured once, when it arrives. It still counts if its timer's start comes later and brings a lower limit.
- A second, different start for a timer gets 409. Confirming or discarding an unknown timer gets 404.
- A timer that an earlier version counted against rule 17 is now held. If a closed year paid for it, all of its minutes there are taken back, until its owner releases it.
- A confirmation that an earlier version saved before its timer's start still vouches for that start as it was pressed, even if it only arrives now.
- A move whose `start` is after its `at` gets 400 `starts_after_move`. A discarded timer still shows its moved start.
- Of two corrections or discards with the same `at`, the one that arrives later wins. Only a correction brings back a discarded timer.
- A time can't be before 1970, or over five minutes ahead of the server's clock. So leave is entered after it's taken.
- An agreement can be withdrawn until 23:55 on the day before its date. From then on it counts as begun, since a device that's ahead may have started a timer under it.
- `"leave_hours": null` gets 400. To have none, leave it out.
- On a day that the clocks change, leave hours begin and end when the clocks first reach those times.
- Of two agreements with the same date, the one that was recorded later holds.
- A weight is from 0 to 100 with two decimal places, and a limit is from a minute to 366 days. A surplus is from 0 to 9,999,999,999,999.99, so a loss isn't shared out.
- `share` is null if there's no surplus, or if nobody has payable minutes in that year.
- `held_timers` in a yearly report counts the member's held timers of every year.
- The chores report leaves out anyone who has no credited time in the year apart from leave.
- An invitation's code works once, for seven days. Inviting the same name again gives a new one, until they've joined. An invitee who was shut out has to be let back in first.
- The treasurer is a member too, and can't shut themselves out.
- A timer that has 50 events takes a new one only if that releases it, is its first correction or discards it, and none once it's discarded. Others get 409 `too_many_events`, if nothing else is wrong with them. To correct it again, discard it and enter the time under a new id.
- A member may have 100,000 timers, and the cooperative 1,000 agreements. More get 409. A timer's id and a device's name have 1 to 64 bytes. An id can't be `.` or `..`, or have a slash or a control character.
- A full quota of timers takes about 700 MB of memory, and they're never removed. One member can fill a smaller server, and everyone's new timers then get 507 until it's given more.
- There's no way to reset a forgotten password.
- A member can work out the others' yearly payable minutes, from the cooperative's total and by trying amounts as `?surplus`. Those totals go before the assembly anyway.
- The treasurer is trusted with invitation codes, which they could use themselves. They're also trusted with what comparing totals shows, such as a date's exact minutes before and after a backdated agreement.
