# Notes

## Rules that must always hold
1. Each minute that a counted timer of mine covers is credited exactly once, to the kind of time that we agreed comes first. Leave earns only within the hours agreed for its date, and displaces nothing outside them.
2. Each of my minutes is weighed by the agreement in force on its date.
3. Every year's shares add up to its surplus exactly, none is negative, and leftover cents go to the largest remainders.
4. A timer of mine that's past its limit earns nothing until I bring it within that limit or vouch for it, either in a correction or by a confirmation once its start is on record. A confirmation covers no time before the start that its first reply showed, and none that a later move adds.
5. My timer's limit is the one in force on the date that I pressed start, and once that start has arrived, no agreement or move changes it. A correction is measured once, against the limit when it arrives, so it still counts if a later start brings a lower one.
6. Moving my timer's start never stops it, or changes its end or its kind.
7. Time that I've discarded or replaced by a later correction earns nothing.
8. An event that the service has accepted is never lost. Sending it again changes nothing, even if another has since replaced it.
9. Nobody else can read or change my timers. The treasurer sees only my yearly totals, and my carried and payable minutes are as private as those.
10. Only the treasurer records agreements and the surplus or closes a year, and an agreement that has begun stays on record.
11. No invitation's code outlasts a change of treasurer. The upgrade that brought this rule doesn't end a code whose treasurer had already gone, since nothing had saved who made it.
12. Once a year is closed, its surplus, totals and shares never change, whatever anyone does.
13. No minute of mine is paid twice or lost. Over the closed years and the next one, my payable minutes add up to what my timers earn in them, plus only what's still to be taken back. A year that closed with 0 counts as it stood at closing, and any other as it now stands.
14. What an earlier version saved keeps its status, its minutes and its shares, even a long timer that I didn't vouch for as rule 4 asks. The only exceptions are that rule 13 holds of it too, and that its confirmations cover no time before the start that their first reply showed.

## Other rules

### Members
- An invitation's code works once, for seven days. Until the invitee has joined, inviting the same name again gives a new code and ends the old one. An invitee who was shut out has to be let back in first, or that gets 409 `taken`.
- The treasurer can't shut themselves out.
- Someone who has left keeps their share for the time that they worked.
- There's no way to reset a forgotten password.
- The treasurer is trusted with invitation codes, which they could use themselves.

### Agreements
- An agreement may be backdated as far as the day after the latest closed year, and then changes the weights, priorities and leave hours of past days.
- Of two agreements with the same date, the one that was recorded later holds.
- An agreement can be withdrawn until 23:55 on the day before its date. From then on it counts as begun, since a device that's ahead may have started a timer under it.
- A weight is from 0 to 100 with two decimal places, and a limit is from a minute to 366 days.
- `"leave_hours": null` gets 400. To have none, leave it out.
- On a day that the clocks change, leave hours begin and end when the clocks first reach those times.

### Timers
- A time can't be before 1970, or over five minutes ahead of the server's clock. So leave is entered after it's taken.
- The service believes the times that a member's devices report, even from before they joined.
- Each device's own clock orders its corrections and discards, and the reply's status says what counts. If one device is four minutes ahead, another's discard in those minutes is accepted, but its reply says `counted`.
- Seconds are dropped from a timer's start and end when its minutes are credited. The limit goes by the exact times, and a timer that ran for just the limit isn't held. Replies show a timer's times without fractions of a second.
- A second, different start for a timer gets 409. Confirming, moving or discarding an unknown timer gets 404. A move whose `start` is after its `at` gets 400 `starts_after_move`.
- A discarded timer is left out of timelines, but is still listed with what it measured, from any moved start. Only a correction brings it back.
- A timer that has 50 events takes a new one only if that releases it, is its first correction or discards it, and none once it's discarded. Others get 409 `too_many_events`, if nothing else is wrong with them. To correct it again, discard it and enter the time under a new id.
- A timer's id and a device's name have 1 to 64 bytes. An id can't be `.` or `..`, or have a slash or a control character.

### Yearly reports
- A surplus is from 0 to 9,999,999,999,999.99.
- When remainders tie, the cent goes to the member whose account is older, counting from their invitation.
- `share` is null if there's no surplus, or if nobody has payable minutes in that year.
- `held_timers` counts the member's held timers of every year.
- The chores report leaves out anyone who has no credited time in the year apart from leave.

### Closing and late time
- In a closing, an id that isn't in the report is refused even with 0.00, so in a repeat it gets `year_closed`.
- A repeat of a closing gets the first reply even if it comes from a later treasurer.
- Someone who was invited before a year was closed, and joined after, isn't in that year. Asking with `?surplus` gets them `year_closed`, like anyone else, and not 404.
- Minutes that can't be taken back are never written off. Someone who was paid for time that they later discard, and who then works no more, keeps negative `carried_minutes` in each following year.
- Minutes that are carried into a year that then closes with 0 are settled there, like the year's own, and aren't carried again.

### Size
- A member may have 100,000 timers, and the cooperative 1,000 agreements. More get 409.
- A full quota of timers takes about 700 MB of memory, and they're never removed. One member can fill a smaller server, and everyone's new timers then get 507 until it's given more.
- A closing's body may have 2 MB, which is room for over 30,000 members. Other writes wait while it's checked.

### Data from earlier versions
- If an earlier version carried time from a year that closed with 0, and then closed the year that it went to, that's undone in the next open year. What was taken back is given back, and what was paid is taken back.
- If an earlier version counted a long timer from before the start that its confirmation's first reply showed, that timer is held. If a closed year paid for it, all of its minutes there are taken back, until its owner releases it.
- A confirmation that an earlier version saved before its timer's start vouches for that start as it was pressed, even if it only arrives now.
