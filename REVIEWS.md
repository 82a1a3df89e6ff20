# Reviews

## 2027-01-08, at 870bcc4
**No bug found.** All of this was tried on the built server:
- 24,000 random events from three members, against a new minute-by-minute model. They included moves, ties, repeats, backdated agreements, leave hours, New Year, the clock changes of 2007 and 2008, 163 closings, and kills. Statuses, timelines, carried minutes, shares and the Gini coefficient all agreed.
- Twelve callers posting to the same timers through six kills. Every event that got 200 was there once.
- Odd times, ids, names, amounts and cursors, strangers, other members, handovers, and README.md's examples.
- 100,000 timers, 1,000 agreements, 1,500 members, 20 closed years and the largest surplus together. A timeline, the shares and a closing each took under 0.3 s.
- A second server on the same data, a linked folder, a file cut short, and running out of memory.

### For the owner to decide
These follow README.md or NOTES.md, or are the library's way, but could hurt someone. Dates are in 2026, under the founding terms unless it says otherwise.

1. **Should a confirmation have to name the end that it vouches for?** A timer started on 05-15 and never stopped was confirmed on 12-15, and earned 5,148 hours. One that was moved to a mistyped year and then confirmed counted for a year. The treasurer sees only the total.
2. **Should a move release a forgotten timer?** One ran from Friday 05-08 09:00 to Monday 09:00, and was held. Moved to Sunday 21:00, it counted for those 12 night hours, with no confirmation or correction. The ticket's "as if" allows that, and SPEC.md's last rule, read strictly, doesn't.
3. **Should a timer keep a limit from another date?** With limits of 8 hours in July and 24 in August, a timer of 08-01 00:30 to 10:00 was moved to 07-31 12:00, and counted for 22 hours unconfirmed. Likewise, an unconfirmed correction of 11 hours stayed counted when its start then brought a limit of 8.
4. **Should a late move hold time that was already confirmed?** A timer of 06-01 08:30 to midnight was confirmed the next morning. Then an offline laptop sent a move to 08:00, made on 06-01. All 15.5 hours were held, and sending the confirmation again got 200 and left them held. A new one released them.
5. **Should a device's clock outrank what the server has already shown?** A timer ran from 06-08 09:00 to 06-11 09:00. A laptop that was ahead moved it to 06-10 20:00, with `at` 10:04. A phone then confirmed it, with `at` 10:01, and was shown 13 hours. A later move back to 06-08 counted all 72, with no new confirmation. In the same way, a discard got 200 and left a correction counted.
6. **Should an invitation outlast its treasurer?** A code still worked after the treasurer who made it had handed over and been shut out. So they could come back in as the invitee.
7. **Are totals private enough?** In a cooperative of three, nine tries of `?surplus` gave a member both colleagues' exact minutes, though not whose were whose. Two backdated agreements gave the treasurer everyone's minutes on one date.
8. **Should the founding terms have leave hours?** A week off with both weekends earned 232 hours. Discarded after the year had closed, it left 13,920 minutes to take back.
9. **Keep backups.** After a kill, a data file that was cut to half its data opened with one line in the log. It had lost 118 of 200 timers, and the closed year was open again. After a clean stop, the server refuses such a file.
