# Cooperative Hours and Shares

This is an HTTP service for a cooperative that shares its yearly surplus according to the work that each member did. Members start, stop and correct timers from any of their devices. The service works out the time that each of them has earned, and shows their share of the surplus. It also shows the treasurer how evenly the unbilled chores are spread.

One server holds one cooperative. Dates and calendar years are those of Buenos Aires, and money is in pesos.

## How it works
A **timer** measures one of four kinds of time: client work, internal duties, time on call or leave. The internal duties are the chores.

An **agreement** gives the cooperative's terms from a date on, and the treasurer, who is one of the members, records it. Its *priorities* say which kind of time gets a minute when a member's timers overlap. Its *weights* say what a minute of each kind is worth. Its *limit* says how long a timer may run before it looks forgotten.

A timer that runs past the limit is **held**. It earns nothing until its owner confirms that it's right, or corrects it.

A member's **weighted minutes** are their minutes multiplied by those weights, so an hour on call at a weight of 0.25 is 15 weighted minutes. The year's surplus is divided in proportion to them. Each share is rounded down, and the leftover cents go to the largest remainders.

The shares are only a projection until the assembly approves them and the treasurer **closes** the year. Later changes to that year's time are carried into the next one.

## Running it
Build the server and start it. The two settings create the first treasurer.

    stet build
    TREASURER_NAME=tere TREASURER_PASSWORD='a long password' tmp/main

It listens on `HOST` and `PORT` (127.0.0.1:8080), and saves its data in the folder `DATA` (data/).

Then run this example in another Bash shell. It needs curl and Python.

```sh
call() { curl -s "127.0.0.1:8080$2" -H "Authorization: Bearer $1" "${@:3}"; echo; }
field() { python3 -c "import json, sys; print(json.load(sys.stdin)['$1'])"; }
log_in() { curl -s 127.0.0.1:8080/login -d "name=$1&password=a+long+password" | field token; }

# The treasurer records the agreement and the surplus, and invites Ana.
tere=$(log_in tere)
call $tere /agreements --json '{"from": "2026-01-01", "terms": {"limit_minutes": 600,
  "weights": {"client": 1, "internal": 0.8, "on_call": 0.25, "leave": 0.5},
  "priorities": ["leave", "client", "internal", "on_call"],
  "leave_hours": {"days": [1, 2, 3, 4, 5], "from": "09:00", "to": "17:00"}}}'
call $tere /years/2026/surplus -X PUT --json '{"amount": 1000000.00}'
code=$(call $tere /members --json '{"name": "ana"}' | field code)
curl -s 127.0.0.1:8080/join --json "{\"code\": \"$code\", \"password\": \"a long password\"}"
ana=$(log_in ana)

# Ana is on call for 16 hours, so that timer is held until she confirms it. Two hours of it were client work.
call $ana /timers/t1/start --json '{"device": "laptop", "at": "2026-05-04T08:00:00-03:00", "kind": "on_call"}'
call $ana /timers/t1/stop --json '{"device": "phone", "at": "2026-05-05T00:00:00-03:00"}'
call $ana /timers/t1/confirm --json '{"device": "phone", "at": "2026-05-05T09:00:00-03:00"}'
call $ana /timers/t2/correct --json '{"device": "laptop", "at": "2026-05-05T09:01:00-03:00",
  "kind": "client", "start": "2026-05-04T10:00:00-03:00", "end": "2026-05-04T12:00:00-03:00"}'

call $ana '/timeline?from=2026-05-04&to=2026-05-04'
call $ana /years/2026/share
call $tere /years/2026/chores
```

Client work comes first in these priorities, so Ana's timeline has 120 minutes of it and 840 on call. That makes 120 × 1 + 840 × 0.25 = 330 weighted minutes. Nobody else has worked, so her share is the whole 1,000,000.00. The examples below go on from this one.

## Timers
The device chooses a timer's id, such as a UUID, and `at` is when its owner pressed the button. So a device can queue events while it's offline, and send any of them again.

A timer is `running`, `counted`, `held` or `discarded`, and only a counted one earns. It runs from its start to the earliest of its stops and confirmations. A correction replaces what it measured, and a discard makes it earn nothing. If a timer has several of those, the one with the latest `at` decides, and in a tie the one that arrived later.

### Held timers
`GET /timers?status=held` lists your held timers, each with its `reason`.

| Reason | What it means | What releases it, besides a correction |
|-|-|-|
| `past_limit` | It's longer than the limit in force on the date that its start was pressed | A confirmation, or a move or a late stop that brings it within the limit |
| `never_started` | Its stop has arrived, but its start hasn't | Its start. Until then, a confirmation gets 409 |
| `stopped_before_start` | It ends before it starts | A move to an earlier start. A confirmation doesn't help |

A correction that's longer than the limit gets 409 `past_limit`, unless it has `"confirmed": true`. The limit is the timer's own if its start has arrived, and otherwise the one in force on the date of the correction's `start`. A repeat of one that was accepted gets 200, with or without `confirmed`.

### Moving a start
If you remember the timer only after you've begun, say when you really began, and carry on. A correction needs an end, but a move leaves the timer running. This example's day is long past, so the timer shows as held until the stop arrives.

```sh
call $ana /timers/t4/start --json '{"device": "laptop", "at": "2026-05-06T09:30:00-03:00", "kind": "client"}'
call $ana /timers/t4/move --json '{"device": "laptop", "at": "2026-05-06T10:00:00-03:00", "start": "2026-05-06T09:00:00-03:00"}'
call $ana /timers/t4/stop --json '{"device": "laptop", "at": "2026-05-06T17:00:00-03:00"}'   # 09:00 to 17:00, so 480 minutes
call $ana /timers/t4   # Its events have the start as it was pressed, and the move.
```

The new `start` may be earlier or later than the old one, but not after `at`. The timer keeps its kind, its limit and any end, so you can move a stopped timer too. One whose start hasn't arrived gets 409 `never_started`. Of several moves the latest counts, just as for corrections, and any correction or discard overrides them all.

**A confirmation doesn't cover time that a later move adds.** A move is later if it arrived after the confirmation, or was made after it. Whatever your devices' clocks say, a confirmation goes back no further than the start that its first reply showed. If a move takes the timer back beyond what was confirmed and past its limit, it's held until you send a new confirmation.

## Agreements and leave
Each minute that a counted timer covers goes to just one kind of time, by the priorities and the weights that are in force on its date. Before the first agreement, the *founding terms* apply. Under them every kind weighs 1, the limit is 12 hours, and the priorities are client work, internal duties, time on call and leave.

If an agreement has `leave_hours`, leave covers only the minutes from `from` up to `to`, and only on the `days` that it lists. Outside them it earns nothing and displaces nothing, though all of its length still counts toward the limit. Days go from 1 for Monday to 7 for Sunday, with at least one and none twice. Times are HH:MM, `from` is before `to`, and `to` may be 24:00.

**Put `leave_hours` in every agreement.** Under the founding terms, or an agreement that leaves it out, leave counts around the clock. A week off, with the weekends on either side, then earns 232 hours, while a colleague who works that week earns 40. An agreement doesn't inherit the hours of the one before it.

## Closing a year
Once a year has ended, record its surplus, which is 0 after a loss, and take its report to the assembly. Then send the approved amounts by member id, **before you pay them**.

```sh
call $tere /years/2026/shares   # the report, with each member's id and share
ana_id=$(call $ana /years/2026/share | python3 -c "import json, sys; print(json.load(sys.stdin)['member']['id'])")
call $tere /years/2026/close --json "{\"shares\": {\"$ana_id\": 1000000.00}}"
```

**There's no reopening, so begin with the earliest year that you want to close.** Those before it stay open for good, and nothing is carried from them. Held and running timers don't prevent closing.

A member who's left out counts as 0.00, and so does a null, whether it's in your amounts or in the report. The reply is the year's shares report, or else 409 for the first of these that applies, and then nothing is saved.

| Error | Why |
|-|-|
| `year_closed` | It's closed already. But a repeat with the same amounts gets the first reply again |
| `not_over` | It hasn't ended in Buenos Aires |
| `out_of_order` | Some year is closed, and this isn't the one after the latest |
| `no_surplus` | None is recorded |
| `shares_differ` | The amounts aren't those of the report at that moment, name someone who isn't in it, or don't add up to the surplus |

A closed year's shares and chores stay as they were, and both share reports have `"closed": {"by": ID, "at": TIME}` in place of null. Someone who joins later gets 404 for their own share. Recording its surplus, asking with `?surplus`, or recording an agreement that's dated in or before it gets 409 `year_closed`. Timer events are accepted whatever their dates, and timelines show the time as it now stands.

### Late time
Changes to a closed year's time go to the year after the latest closed one.

```sh
# Ana enters an hour of 2026 late. That year stays as it was, and 2027 has 60 carried minutes.
call $ana /timers/t3/correct --json '{"device": "laptop", "at": "2027-01-05T09:00:00-03:00",
  "kind": "client", "start": "2026-12-30T10:00:00-03:00", "end": "2026-12-30T11:00:00-03:00"}'
call $ana /years/2027/share
```

In that year, a member's `carried_minutes` is the weighted minutes that their timers now earn in all closed years, less their `payable_minutes` in those years. It may be negative, and in any other open year it's 0. `time` and the chores report leave it out.

`payable_minutes` is the year's own weighted minutes plus the carried ones, but never below 0, so what can't be taken back in one year is taken back in the next. These are the minutes that the surplus is divided by, and `total_weighted_minutes` is their sum.

**Once a year has closed with 0,** changes to the time on its dates carry nothing, up or down. For `carried_minutes`, a member's timers earn in it just the weighted minutes that its report shows for them, or none if they aren't in it. Changes to other closed years are still carried into it and past it.

## Changing treasurer
The treasurer hands the office to another member with `PUT /treasurer`. To replace one who can't or won't, restart the server with a `TREASURER_NAME` that no member has, and that new account takes the office.

Either way, every unused invitation code stops working for good, and joining with one gets 403 `bad_code`. Invitees keep their id, standing and place in ties, and the new treasurer invites them again for a new code.

## Keeping backups
**The treasurer has to keep backups,** since the server makes none. A data file that's cut short after a crash opens without its latest changes, with at most a line in the log. Timers can then be missing, and a closed year open again.

Make one every day, before an upgrade, and after closing a year or changing treasurer:
1. Stop the server with `kill`, not `kill -9`, and wait until it has exited.
2. Copy the whole data folder: `(umask 077; tar -czf backup-$(date +%F-%H%M).tar.gz data/.)`
3. Start the server again. With `DATA_THERE=1`, it refuses to start if its data is missing.
4. Move the copy to another machine, and keep the earlier ones too. Keep them private, since they have everyone's timers.

After a crash, check that the latest timers and closings are still there. To go back to a backup, stop the server, move data/ aside, run `tar -xzf` on the backup, and start it again. Whatever came after that backup has to be done again, and devices can safely send all of their events again. The treasurer, passwords, sessions, codes and who is shut out also go back to what they were, so first repeat any change of treasurer, and then shut out whoever has left.

## Routes
Bodies and replies are JSON, times are RFC 3339, and a refusal is `{"error": CODE, "message": …}`. All but /join, /login and /healthz need `Authorization: Bearer TOKEN`. Those marked T are for the treasurer.

| Route | | Body or query | What it does |
|-|-|-|-|
| `POST /timers/:id/start` | | device, at, kind | Starts a timer. The kinds are `client`, `internal`, `on_call` and `leave` |
| `POST /timers/:id/move` | | device, at, start | Says when the work really began, and leaves the timer running if it was |
| `POST /timers/:id/stop` | | device, at | Stops it |
| `POST /timers/:id/confirm` | | device, at | Vouches for it, and stops it if it's running |
| `POST /timers/:id/correct` | | device, at, kind, start, end, confirmed | Replaces what it measured, or under a new id enters time by hand. `confirmed` is false if it's left out |
| `POST /timers/:id/discard` | | device, at | Makes it earn nothing |
| `GET /timers/:id` | | | One of your timers, with its events |
| `GET /timers` | | ?status, ?limit, ?cursor | Your timers by id. `next` is the next page's cursor |
| `GET /timeline` | | ?from, ?to | Your credited time on each of up to 366 days, and the timers behind it |
| `GET /years/:year/share` | | ?surplus | Your projected share, of the recorded surplus or of any amount |
| `GET /years/:year/shares` | T | ?surplus | Everyone's totals and shares |
| `GET /years/:year/chores` | T | | Each member's part of the internal duties, and their Gini coefficient, which is 0 if they're even |
| `PUT /years/:year/surplus` | T | amount | Records the surplus, or an estimate of it |
| `POST /years/:year/close` | T | shares | Closes the year with the approved amounts |
| `GET /agreements` | | | Every agreement, with who recorded it and when |
| `POST /agreements` | T | from, terms | Records weights, priorities, a limit and any leave hours, from a date on |
| `DELETE /agreements/:id` | T | | Withdraws one that hasn't begun |
| `GET /members` | | | The members |
| `POST /members` | T | name | Invites one, and returns a `code` to hand to them |
| `PUT /members/:id/access` | T | allowed | Shuts out someone who has left, or lets them back in |
| `PUT /treasurer` | T | member | Hands the office to the member with that id, and ends every unused code |
| `POST /join` | | code, password | Accepts an invitation |
| `POST /login`, `POST /logout` | | name, password | Begins a session and returns its `token`, or ends it |
| `PUT /password` | | old_password, new_password | Changes your password |

NOTES.md has the rules that must always hold, and the smaller ones that aren't given here.

## What's proved, and what's tested
`stet prove --thorough` checks the proofs, and `stet test --thorough --scripts` runs the tests.

### Proved for every input
- **No minute is credited twice.** Days and years meet without a gap or an overlap. A minute is credited if and only if a counted timer covers it, and it goes to the kind that comes first in that day's priorities.
- **Leave** earns only within the hours agreed for its date. Outside them it takes no minute from any other timer, and with no agreed hours it covers the whole day.
- **A member's totals for an open year** come from all of their own timers and no others. Each minute counts once, at the weight in force on its date.
- **A move** puts a timer's start where the latest one says. It never stops the timer, changes its end, kind or limit, or undoes a correction or a discard.
- **A timer earns for longer than its limit only if its owner vouched for it,** whatever order its events arrive in. That takes `confirmed` on the correction that counts, which is measured against the limit as it was when it arrived, or a confirmation that arrived after the start. A confirmation covers no time after it was made, and goes back no further than "Moving a start" says.
- **A timer that hasn't been corrected or discarded** is held if it's past its limit and no confirmation covers it, if it has no start, or if it ends before its start. Otherwise it counts in full once it's stopped.
- **Its owner can always release a forgotten timer,** by a correction that's confirmed or within the limit, or by a new confirmation that's dated no earlier than its start and its moves.
- **The latest correction or discard** decides a timer's status, so what was discarded or replaced earns nothing. Any timer can be taken back, by a discard that's dated after its corrections.
- **The shares** in the treasurer's report add up to the surplus exactly, none is negative, and each is less than a cent from its member's exact part. Leftover cents go to the largest remainders, and in a tie to the member who is listed first. Everyone has a share whenever there's a surplus and someone has payable minutes. A member is given their own line of the division that the treasurer gets.
- **Closing a year** succeeds only if each member's share is the approved amount, and changes nothing in its shares report but `closed`. A refusal or a repeat saves nothing.
- **A closed year's three reports** depend on nothing but what was saved at closing. No route can change or remove that, record the year's surplus, or add an agreement that's dated in or before it. Only the treasurer can close a year, and only in order.
- **No late minute is lost or paid twice,** from the first closed year on. Over the closed years and the next one, a member's payable minutes add up to what their timers earn in them. A year that closed with 0 counts as it stood at closing, so changes to its time carry nothing, and any other counts as it now stands. If the closed years have already paid for more than that, the member has none in the next. This counts minutes and not pesos, so a late minute is worth what the next year's minutes are, which may be nothing.
- **A timer takes each new event** until it has 50, except a second start, an unconfirmed correction that's past the limit, a move before its start has arrived, and a confirmation while it's held as `never_started`. It never has more than 53. A repeat, with the same `device`, `at` and contents, changes nothing.
- **No route can** change another member's timer, remove a timer, or drop or reorder its events. None can start one under any limit but the one in force on the date that start was pressed, or change that limit afterward. Only the treasurer can change agreements or a surplus, and nobody can edit or remove an agreement that has begun.
- **A stored timer can be opened** only for its owner, or by the one function that adds up yearly totals.
- **An open year's reports** depend on nothing in the timers but each member's minutes of each kind, weighted minutes, carried minutes and number of held timers. A member's own share depends only on their own totals and on the others' payable minutes.

The rules about what a route can change are also checked at every write. So are the quotas of timers and agreements, which aren't proved.

### Where the proofs stop
- They trust the library's store, sign-in and time zone, and they don't rule out a panic, which fails that request.
- Those about a timer's events begin once the request has been checked. Which requests get 400 or 404 is only tested.
- The one about vouching leaves out events that an earlier version saved. A long correction from then, or a confirmation that came before its start, still counts. The bound of 53 events leaves them out too, since a full timer that was counted then and is held now may be released once more.
- Those about shares end at the reply's fields, before they're written as JSON. The timeline, the chores report and the rounded `hours` are made from proved totals by code that's only tested.
- Those about what a report gives away take one reply at a time, and leave out how long it takes. From several replies, a member can work out the others' yearly minutes, and the treasurer a member's minutes on a date.

### Only tested
- **The calendar.** Tests check that days change at midnight in Buenos Aires, which decides a moment's date, and when an agreement has begun or a year is over. They also check which minute a time such as 09:00 is on a date.
- **The routes.** Only tests show that they pass the right events, callers, members and dates to the proved code, save each event that they accept, and show each answer to the right people. That includes the start that a reply shows after a move, and the limit of a correction whose timer has no start. Timelines, shares and closings are compared with a plain model that goes hour by hour, and the routes are tried as each kind of caller.
- **The rest of the reports.** Tests cover the arithmetic of the chores report, and that members are listed oldest first.
- **Privacy outside the yearly reports.** The treasurer and another member call the routes in two worlds where only a third member's timers differ, and have to get the same replies.
- **The rest of closing.** Tests check how a closing's amounts are read, that the right ones are accepted, and which refusal any others get. They also check that closing leaves the chores report as it was, and that a closed year refuses `?surplus`.
- **The office.** A plain model checks that there's just one treasurer through restarts and handovers, and that no unused code outlasts a change of treasurer.
- **Races and failures.** Timer events, closings and handovers are tested against competing requests, crashes and power failures.
- **Old data.** Tests open data that three earlier versions saved, and check its shares, carried minutes and held timers.
- **Size.** test/run.stet gives the built server 1,000 agreements, 54 closed years and a member with 100,000 timers. slow/run.sh, which is run by hand, also fills each timer with 50 events. At that size a report takes a few seconds at most.
