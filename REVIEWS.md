# Reviews
The owner has decided points 1 to 17. The confirmation in 5, the code in 6 and the first case in 10 are mended, and README.md covers 9. The rest keep their answers.

## 2027-01-08, at 870bcc4
**No bug found.** All of this was tried on the built server:
- 24,000 random events from three members, against a new minute-by-minute model. They included moves, ties, repeats, backdated agreements, leave hours, New Year, the clock changes of 2007 and 2008, 163 closings, and kills. Statuses, timelines, carried minutes, shares and the Gini coefficient all agreed.
- Twelve callers posting to the same timers through six kills. Every event that got 200 was there once.
- Odd times, ids, names, amounts and cursors, strangers, other members, handovers, and README.md's examples.
- 100,000 timers, 1,000 agreements, 1,500 members, 20 closed years and the largest surplus together. A timeline, the shares and a closing each took under 0.3 s.
- A second server on the same data, a linked folder, a file cut short, and running out of memory.

### For the owner to decide
These follow README.md or NOTES.md, or are the library's way, but could hurt someone. Dates are in 2026, under the founding terms unless it says otherwise.

1. **Should a confirmation have to name the end that it vouches for?** A timer started on 05-15 and never stopped was confirmed on 12-15, and earned 5,148 hours. One that was moved to a mistyped year and then confirmed counted for a year. The treasurer sees only the total.
2. **Should a move release a forgotten timer?** One ran from Friday 05-08 09:00 to Monday 09:00, and was held. Moved to Sunday 21:00, it counted for those 12 night hours, with no confirmation or correction. The ticket's "as if" allows that, and SPEC.md's last rule, read strictly, doesn't.
3. **Should a timer keep a limit from another date?** With limits of 8 hours in July and 24 in August, a timer of 08-01 00:30 to 10:00 was moved to 07-31 12:00, and counted for 22 hours unconfirmed. Likewise, an unconfirmed correction of 11 hours stayed counted when its start then brought a limit of 8.
4. **Should a late move hold time that was already confirmed?** A timer of 06-01 08:30 to midnight was confirmed the next morning. Then an offline laptop sent a move to 08:00, made on 06-01. All 15.5 hours were held, and sending the confirmation again got 200 and left them held. A new one released them.
5. **Should a device's clock outrank what the server has already shown?** A timer ran from 06-08 09:00 to 06-11 09:00. A laptop that was ahead moved it to 06-10 20:00, with `at` 10:04. A phone then confirmed it, with `at` 10:01, and was shown 13 hours. A later move back to 06-08 counted all 72, with no new confirmation. In the same way, a discard got 200 and left a correction counted.
6. **Should an invitation outlast its treasurer?** A code still worked after the treasurer who made it had handed over and been shut out. So they could come back in as the invitee.
7. **Are totals private enough?** In a cooperative of three, nine tries of `?surplus` gave a member both colleagues' exact minutes, though not whose were whose. Two backdated agreements gave the treasurer everyone's minutes on one date.
8. **Should the founding terms have leave hours?** A week off with both weekends earned 232 hours. Discarded after the year had closed, it left 13,920 minutes to take back.
9. **Keep backups.** After a kill, a data file that was cut to half its data opened with one line in the log. It had lost 118 of 200 timers, and the closed year was open again. After a clean stop, the server refuses such a file.

## 2027-01-08, second review, at 89ea77d
**No bug found.** This one looked where the first didn't, also on the built server:
- Data saved by builds of four earlier versions (a51b5a5, 5e0942a, 18a3896 and 49e3de0), with about 15,000 random events. It was upgraded directly and a version at a time, after stops and kills. Timers, reports, sessions and invitations were kept, and sending every event again changed nothing. So were the totals of 100,000 timers, with 16 kills timed across their upgrade. The old builds refused the new data and left it usable.
- 170,000 events through eight kills, which was enough for the data file to be rewritten several times. Also writes with no room left, a flipped bit, a missing file, and a file or folder replaced while in use. Nothing was lost silently.
- Requests whose bodies were still arriving during a logout, a password change, a shutting out or a handover. All were refused.
- Idempotency keys reused across members and routes, other HTTP methods, wrong passwords, and restarts with a member's or an invitee's name as `TREASURER_NAME`.
- 100,000 timers with the longest ids, which cut a year into 200,000 spans. The timeline was 42 MB and took 0.7 s, and paging listed each timer once. With 40 such timelines at once, another member's events took under 0.3 s.

### For the owner to decide
Like those above, these follow README.md or NOTES.md, but could hurt someone.

10. **Should a year that paid nothing have minutes taken back?** Ana entered 8 hours of 2026-01-05 under 2025 by mistake, and 2025 closed with 0. She then corrected the year, and had 480 minutes in 2026, -480 carried and none payable. Beto worked the same 8 hours and got all 1,000 pesos. It goes the other way too: she kept 500 pesos of 2024 for time that she then discarded, since it was taken back in a year that closed with 0. The ticket settles that late time ignores the surplus, but the first case is work of a year that has one.
11. **Should a forgotten password have a reset?** Inviting Ana again got 409, so her only way back was a second account. She entered a day there that the first already had, and it was paid to both, even with the first shut out. She got 600 pesos and Beto 300, for the same 8 hours. Nobody can discard or confirm the first account's timers.
12. **Should a new member be able to claim a closed year?** Caro was invited after 2026 had closed, and entered 8 hours on 2026-01-06. She got 480 carried minutes in 2027.
13. **Should a discard wait for its start, as a stop does?** A phone's discard got 404, and an offline laptop then sent the start and stop, which were made earlier. The 8 hours counted. Devices have to send such a discard again.
14. **Should a confirmation end a shift that's still going?** On call from 08:00, Ana confirmed at 20:30, when the timer was past its limit, and stopped it at 08:00 the next day. The stop got 200, and 12.5 of the 24 hours counted. It's the trap that the ticket describes for corrections.
15. **Should the treasurer be able to mend a mistyped limit?** An agreement had 7,200 minutes for 720, and was replaced after a timer's start had arrived. That timer ran from Friday to Monday, and counted for 72 hours unconfirmed.
16. **Should long timers from earlier versions be checked before a closing?** A correction with a mistyped year, saved by 5e0942a, still earned 8,768 hours after the upgrade, and wasn't among the held timers. A confirmation from that version also released 72 hours for a start that arrived after the upgrade.
17. **Should the chores report allow for how much each member worked?** Someone with one minute on call in the year was counted as owing a full even part of the chores.
