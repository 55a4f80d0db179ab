# Connections Worth Holding

When an express runs late, a Czech dispatcher has to decide whether the branch line trains should
wait for its passengers. This command advises on that. It fetches a timetable, polls running reports,
and follows each possible wait through later stops, spare time and meetings on single track. After
each poll it prints a *board*, which says whether to hold or release each departure that passengers
change to, or asks to confirm where a train is.

This page shows how to [run it](#try-it) and [read the board](#reading-the-board). It then gives
[the rules in detail](#the-rules-in-detail), [the limits](#limits), and
[what's proved and what's only tested](#whats-proved-and-whats-tested).

## Try it

From the project's top folder, build the command and run it on a made-up railway around Tábor:

    stet build
    python3 demo/tabor.py tmp/main --once

The demo builds its timetable around the current minute. So the date and every time of day follow
your clock, in Czech time, while the verdicts and delays are as shown. At 10:00 it prints this:

    == 2027-03-01 10:00:00 CET ==

    HOLD Os 28405 at Tábor until 10:19 (+6 min)
      R 711 arrives at 10:15 (+7 min), and its passengers need until 10:19. Wait for them:
        Os 28405 (limit 10 min): Tábor +6 min, Slapy +5 min, Malšice +5 min, reaches Bechyně +2 min
        Os 28406 (limit 5 min): Malšice +3 min, Slapy +2 min, reaches Tábor +1 min
      Relies on:
        Os 28405: no report yet, so taken to be ready at its first station
        R 711: left Olbramovice at 09:58 (report a17, as of 10:00)
        Os 28406: no report yet, so taken to be ready at its first station

    RELEASE Os 8407 at Tábor, to leave at 10:14 (on time)
      R 711 arrives at 10:15 (+7 min), and its passengers need until 10:19. Don't wait, as it would put a train over its limit:
        Os 8407 (limit 10 min): Tábor +5 min, reaches Milevsko +5 min
        Os 8408 (limit 2 min): Milevsko +5 min (OVER), reaches Tábor +5 min
      Relies on:
        Os 8407: no report yet, so taken to be ready at its first station
        R 711: left Olbramovice at 09:58 (report a17, as of 10:00)
        Os 8408: no report yet, so taken to be ready at its first station

    CONFIRM the position of R 662 before deciding on Os 8711 at Veselí (due out at 10:21)
      R 662 arrives at 10:17 (+2 min), if the reports are right.
      Relies on:
        Os 8711: no report yet, so taken to be ready at its first station
        R 662: STALE, left Kardašova Řečice at 09:53 (report b40, as of 09:53)

    CONFIRM these positions
      R 662: STALE, left Kardašova Řečice at 09:53 (report b40, as of 09:53)

## Reading the board

This page uses a few terms throughout.

- A *feeder* is a train that passengers change from, such as R 711 above.
- A train's *waiting limit* is the most that a hold may leave it behind schedule at any departure.
- A *single track* takes one train at a time between two passing places, and any station between
  those is a *halt*. Its *clearance* is the time from one train's coming off until the next may enter.
- A train is *in doubt* if it's stale, missing or conflicting, and is *trusted* otherwise. It's
  *stale* if its position is over 3 minutes old (`--stale-after`) and it hasn't finished its run. It's
  *missing* if it should have started and has no report, and *conflicting* if its reports disagree.
  The board marks these `STALE`, `NO REPORT` and `CONFLICTING`.

Each departure gets one verdict, however many feeders it has.

- **HOLD** means keep the train until the time shown. It waits for the latest feeder that the limits
  allow. The lines under a feeder show how that wait spreads: above, Os 28405 leaves 6 min late, and
  makes Os 28406 wait 3 min for the single track at Malšice.
- **RELEASE** means let the train leave at the time shown, which may be later than scheduled if the
  train is late or the line isn't free. Each feeder's line says either "No wait is needed" or "Don't
  wait", with the reason. Delays under "Don't wait" are those that the wait would have caused: above,
  it would have put Os 8408 `OVER` its limit of 2 min.
- **CONFIRM** gives no advice either way, because a train that the advice relies on is in doubt. Find
  out where the named train is, and answer as the next section shows.

`Relies on` lists the trains whose positions could change the advice, each with its report. That
includes a train that's reported off a single track, if the clearance after it makes a time in the
advice later. A hold or a release lists all its trains. A request to confirm lists at most 20,
followed by `and others` if there are more. It lists its own train, at least one train in doubt, and
as many of its feeders as fit, and its headline names only listed trains.

`CONFIRM these positions` lists trains in doubt, whether or not any advice relies on them.

## Answering a request to confirm

Write what you learned in a text file, and name that file with `--answers`. A line gives when you
learned it, the train, the event, the station and the event's time. Suppose you hear that R 662 has
only just left Kardašova Řečice. Both times have to follow the clock, so here `date` fills them in:

    TZ=Europe/Prague date '+%F %R; R 662; departed; Kardašova Řečice; %R' > tmp/answers.txt
    python3 demo/tabor.py tmp/main --once --station Veselí --answers tmp/answers.txt

At 10:00, the line is `2027-03-01 10:00; R 662; departed; Kardašova Řečice; 10:00`. If both commands
run within the same minute, the request turns into this hold:

    HOLD Os 8711 at Veselí until 10:28 (+7 min)
      R 662 arrives at 10:24 (+9 min), and its passengers need until 10:28. Wait for them:
        Os 8711 (limit 10 min): Veselí +7 min, reaches Třeboň +7 min
      Relies on:
        Os 8711: no report yet, so taken to be ready at its first station
        R 662: left Kardašova Řečice at 10:00 (line 1, as of 10:00)

[The file of answers](#the-file-of-answers) can also cancel a train.

## Running it on your own servers

Set `TIMETABLE_URL` and `REPORTS_URL`, and run `tmp/main`. It prints a board after every poll.

| Option | Meaning |
|-|-|
| `--station NAME` | Show only this station's departures, and the trains that call there |
| `--once` | Poll once, print the advice and stop |
| `--every 30s` | How long to wait between polls |
| `--ahead 1h` | How far ahead to advise |
| `--stale-after 3m` | A position older than this has to be confirmed |
| `--answers FILE` | Read the dispatcher's answers and cancellations from this file, for every board |

If a poll fails, it says so and carries on with the reports that it has, until they go stale. It
exits with 1 if it has no usable timetable or the poll of `--once` fails, with 2 for a wrong option
or setting or a file of answers that it can't read at the start, and with 3 when the timetable has
run out and no departure is left to advise on.

## What the servers send

`TIMETABLE_URL` is read once:

```json
{
  "trains": [
    {"name": "R 711", "waiting_limit_seconds": 0, "stops": [
      {"station": "Olbramovice", "departure": "2027-03-01T09:36:00+01:00"},
      {"station": "Tábor", "arrival": "2027-03-01T09:54:00+01:00", "spare_running_seconds": 60}]},
    {"name": "Os 28405", "waiting_limit_seconds": 600, "stops": [
      {"station": "Tábor", "departure": "2027-03-01T09:59:00+01:00"},
      {"station": "Slapy", "arrival": "2027-03-01T10:08:00+01:00",
       "departure": "2027-03-01T10:09:00+01:00", "spare_standing_seconds": 30},
      {"station": "Malšice", "arrival": "2027-03-01T10:16:00+01:00"}]}
  ],
  "connections": [{"station": "Tábor", "from": "R 711", "to": "Os 28405", "transfer_seconds": 240}],
  "single_track": [{"stations": ["Tábor", "Slapy", "Malšice"], "clearance_seconds": 60}]
}
```

- A connection that's listed twice counts once, unless the transfer times differ.
- Spare time is what a late train can make up on the way to a stop, or while it stands there. It's 0
  if left out.
- A single track lists its stations in order, from one passing place to the next. A train that uses it
  must list both ends as stops, even if it runs through. The timetable is refused if a train gets to
  or from a halt without listing the end that it passes.
- A train that skips an end and calls at no halt may be on another line, so it meets no trains
  there. If some other train takes a single track between the same two stations, the command warns
  of that on standard error as it starts. Otherwise it can't tell.

`REPORTS_URL` is polled:

```json
{"reports": [
  {"id": "a17", "train": "R 711", "event": "departed", "station": "Olbramovice",
   "scheduled": "2027-03-01T09:36:00+01:00", "actual": "2027-03-01T09:44:00+01:00",
   "seen_at": "2027-03-01T09:46:00+01:00"}
]}
```

- `event` is `arrived`, `departed` or `standing`. `scheduled` is that event's time in the timetable.
  For `standing`, it's the departure that the train is waiting for, and `actual` is since when.
- `seen_at` is when that was last known to be the train's latest event. Staleness is counted from it.
- Reports may be repeated, and come in any order. Trains that aren't in the timetable are skipped.

## The file of answers

With `--answers FILE`, the dispatcher can confirm a position or cancel a train by editing a text file
while the command runs. Every board reads it afresh, even after a failed poll. Only what it then
holds counts, so deleting a line undoes it. The command never writes to it.

    # when you learned it; train; event; station; time
    2027-03-01 09:20; R 711; cancelled; Olbramovice; 09:30
    2027-03-01 10:00; Os 9; arrived; Tábor; 09:59

- The event is `arrived`, `departed`, `standing` or `cancelled`. For `standing`, the time is since
  when. For `cancelled`, it's the scheduled departure.
- Times are Czech, with optional seconds. The last field takes the date that puts it nearest the
  first, so to cancel a departure that's over 12 hours off, wait until it's nearer.
- If the train has several such arrivals or departures there, the one scheduled nearest the line's
  time is meant, or the earlier on a tie. For `standing`, it's the call whose scheduled stay, from
  arrival to departure, contains that time or is nearest to it. At a first station, the stay is just
  the departure.
- Spaces around fields, blank lines and lines that start with `#` are skipped. Windows line ends are
  accepted. Line numbers count every line.

### Positions

The first three events are answers. An answer counts as a report seen when you learned it, and goes
stale like one. The board cites its line:

    Os 9: reached Tábor at 09:59 (line 3, as of 10:00)

It sets aside its train's reports and answers, of that event or a later one, that were seen no later
than it. So `standing` takes back a false report that the train has left. Of two answers learned
together, the one further down is later. Reports seen after an answer count as usual.

### Cancellations

`cancelled` means that the train won't leave that station. Of several for one train, only the
earliest stop's is considered.

- From there on, the train gets no advice, takes no turn on a single track, and has no limit to weigh
  or delay to show. Before there, it runs as usual.
- Once it's reported in or standing there, its run is finished. Cancelled from its first station, it
  needs no confirming.
- A departure that it no longer feeds still gets advice, which doesn't wait for it or rely on it.
- The board ends with the cancellations that count, in the timetable's order of trains. `--station`
  keeps those of trains that call there.
- Cancelling doesn't change when the timetable runs out.

```
RELEASE Os 1 at Tábor, to leave at 10:00 (+1 min)
  R 711 is cancelled from Olbramovice (line 2).
  Relies on:
    Os 1: standing at Tábor since 09:50 (report b, as of 10:00)

Cancelled
  R 711: from Olbramovice (line 2)
```

While a report or an answer that isn't set aside has the train gone from that stop, the cancellation
doesn't count, and the train has to be confirmed. So does advice on any single track that it has
entered since that stop. Delete the line, or answer that the train is standing there.

    Os 9: CONFLICTING, left Slapy at 09:48 (report c, as of 09:58), but cancelled from Slapy (line 1)

### Bad lines

At every board, each bad line is ignored and named on standard error, by number and reason. That
doesn't change the exit code. A line is bad if it:

- is malformed, or names no such train, or no such arrival or departure
- was learned over a minute ahead of our clock, or, for an answer, before it happened
- has a time over 12 hours from the scheduled one, or a time that a clock change skips or repeats
- cancels from a halt other than the train's first station, even if the train turns back there, or
  comes or goes by another single track.

If the file can't be read at the start, the command exits with 2. Later, it says so on standard error
and keeps the lines last read. A pipe, named or not, can't be read afresh for each board, so it counts
as a file that can't be read. The command says that it's a pipe, and never waits on it.

## The rules in detail

In every rule, the time of a board is the clock's whole second, with the fraction dropped.

### Holds in whole minutes

A hold ends on the first whole minute of the clock at or after the time when its passengers are
ready. It's the time that's rounded, so a train that's due out on a half minute gets a delay with
seconds.

    HOLD Os 1 at Tábor until 10:06 (+7 min)
      R 711 arrives at 10:01:20 (+7 min 20 s), and its passengers need until 10:05:20. Wait for them:
        Os 1 (limit 10 min): Tábor +7 min, reaches Slapy +7 min

- The delays under a feeder that's waited for are those of waiting until its own whole minute. With
  several, the hold ends at the latest.
- The train's later stops, meetings and connections follow from the hold as it's given. So the added
  seconds can put the wait for a later connection over its limit.
- If the whole minute would put a train over its limit or delay a feeder, and the exact wait wouldn't,
  the hold keeps its seconds, as in `until 10:05:20`. Give that one as it's printed.
- A wait that's too long even to the second is refused, with its exact figures.
- Whether a wait is needed is decided from the exact time. So once the passengers are ready, the hold
  turns into a release, even if its minute hasn't come.

Arrivals, the time that passengers need until, releases, other trains' delays and the times of
reports keep their seconds.

### When reports disagree

A train is conflicting, and has to be confirmed, while its furthest report is older than one from
further back on its route. Answers count as reports here.

But an arrival that's seen after a `standing` report for the same call agrees with it, if their times
are at most 1 min apart. The arrival is then the train's position, which is cited and ages.

Unless the train is conflicting, a report doesn't count if one from further back was seen later. Its
event is then unreported, for transfers and single tracks alike, and takes the time of the next event
whose report counts. So a false arrival isn't believed again once the train is seen further on.

### When a train is overdue

The reports can't say whether a train has come in since it was last seen. So a feeder is taken to
reach the connection's station no earlier than the time of the board, unless that arrival or a later
event of its run has been reported. The same goes for a train coming off a single track, whether or
not it feeds a connection. All else follows as from any late arrival: the hold, the limits, the
spread, and the train's own later stops, meetings and connections.

A transfer time or a clearance that counts from such an arrival ends no sooner than 1 min after the
time of the board, even if it's 0. The arrival's own time stays as it is, and the waiting limits
apply to that minute as to any other wait.

Until the arrival is reported, a hold therefore keeps growing, and may turn into a release for the
waiting limit, even if the feeder has in fact come in. A release onto that single track gets later
at each poll.

These rules cover every train whose position is trusted, including one that has no report and isn't
missed yet. A train that has to be confirmed, and any other arrival, are forecast from the reports
alone, so they can still be put in the past.

Likewise, a trusted train that passengers change to is taken to leave no earlier than the time of
the board, until it's reported gone.

### When a train was never reported

It's taken to be ready at its first station until its first departure is `--stale-after` in the
past. Then it's missing: it has to be confirmed, and it keeps its turn on a single track. Only once
its last scheduled arrival is more than its waiting limit in the past is it taken to have run before
our reports began. It then gets no advice, leaves the list to confirm, and loses its turn on any
single track that a later train has entered. Advice that still relies on it asks to confirm.

## Limits

**What the advice doesn't weigh**
- Passenger numbers aren't known, and nor is a vehicle's next working.
- Meetings are never moved to another station, so a very late train keeps its turn on a single track.
- A train at a halt is released even though another is reported coming towards it.
- A limit is weighed, and a track kept clear, only where the timetable shows a meeting. So they aren't
  for a train that skips an end of the track.
- A train that starts or finishes at a halt is taken to stand clear of the line, and so is one that's
  cancelled from a halt where it starts. A train that leaves a halt by another single track is taken
  to stand clear of the one that it came by, so it can be held there while another is due through.
- A train in doubt is taken not to have run early.

**What the board doesn't show**
- A hold doesn't show the later connections that it breaks.
- `--station` hides holds at other stations, though its advice counts on them.
- The end of a hold doesn't mean that the line is free. Only a release's time allows for every hold.
- With `--every` over a minute, a hold for a feeder that isn't reported in can run out between
  boards, before the next one extends it. So can the wait for a single track to be reported clear.
- A long `--ahead` can take minutes, and the board is that old when it's printed. See
  [Time and memory](#time-and-memory).

**Reports**
- The command reads only the two JSON formats above, so a real feed needs an adapter.
- Reports of an arrival at a first stop, or a departure from a last one, are ignored.
- The time in a report that counts is believed. So a false arrival that no newer report from further
  back contradicts can still give passengers less than their transfer time.
- A false report that a train has left hides its connection, even if a newer report has the train
  standing. The train is then listed as conflicting, but the board may say that no connections are
  coming up. Answer that it's `standing` to get the advice back.
- A train that's taken to have run before our reports began still blocks advice on its single track,
  until a later train has entered that track. The request names it, though `CONFIRM these positions`
  doesn't. Answer that it `arrived` at its last station.

**Answers and cancellations**
- The board doesn't show which call a line was taken to mean. A very late shuttle can be mistaken for
  its next call at that station.
- A train can't be `standing` where its run ends. For a shuttle that left that station earlier, the
  earlier call is meant, which sets aside the rest of its run. Answer `arrived` instead.
- A cancellation is believed until a report or an answer has the train gone, even while the train's
  position is stale.

## What's proved, and what's tested

Three promises are proved. No forecast has a train leaving before its scheduled time. A hold gives its
passengers their full transfer time, going by the reports, and puts no train over its waiting limit.
A stale train is always on the list to confirm. Reading the input, wording the board and finding every
train that advice relies on are only tested.

The rules below are proved for any timetable that's accepted, and any reports, answers and
cancellations. An answer counts as a report here, and a report that's set aside doesn't.

**The reports**
- A report is filed under its own train, stop and event, unless it was seen before it happened or
  over a minute ahead of our clock. Of two for one event, the one seen later is kept. Swapping two in
  a poll, or repeating one, changes nothing.
- A train's position is its furthest report along the route, leaving out one of standing that a newer
  arrival agrees with. It's trusted only if no newer report has the train further back, and it's
  recent or ends the run. A train with no report is trusted only until `--stale-after` past its first
  departure, unless it's cancelled from its first station.
- The list to confirm has exactly the trains in doubt, except those taken to have run before our
  reports began.
- A train counts as in at a station just when that arrival, or a later event of its run, was reported.
  The arrival has its reported time if that report counts, or else that of a later event whose report
  does. That it's the *next* such event is only tested.
- Unless a train is conflicting, no arrival of its is timed by a report that's older than one which
  has it still on its way. No hold or release counts a transfer from such a report.
- Reports, answers and positions are judged, and advice is given, at a whole second.

**Answers and cancellations**
- An answer sets aside exactly its train's reports, of that event or a later one, that were seen no
  later than it. It then counts, unless that event has a newer report.
- A line is ignored if it was learned over a minute ahead of our clock, if it's an answer that was
  learned before it happened, or if it would cancel a train partway through a single track.
- A train is cancelled from its earliest cancelled stop on, unless a report has it gone from there,
  which makes it conflicting. A report that has it in or standing there ends its run.
- A cancelled departure gets no advice, no wait delays it, and no train queues behind it.
- No cancellation frees a single track that the train is reported to have entered. A release onto
  that track comes at least the clearance after that train is forecast to be off it.

**The forecast**
- No forecast, advice or described wait has a train leaving before its scheduled time.
- A train that hasn't left, and isn't cancelled, waits only for its own arrival and for the train in
  front on a single track. Each time is the earliest that the schedule, those waits, the reports, the
  holds and the rules for overdue trains allow.
- No train is forecast to enter a single track before every train that has entered it, or is ahead
  in the queue, has cleared it. One taken to have run before our reports began can lose its turn.
- Every run between two stations of a single track takes part in the meetings there unless it's
  cancelled, and every run to or from a halt is on a single track.
- Trains never wait for each other in a cycle, and working out a forecast always ends.

**The advice**
- Every departure that passengers change to, and that's due by the end of `--ahead`, gets advice,
  unless it's reported gone, cancelled or taken to have run. The advice covers exactly the feeders
  that aren't cancelled, and no connection twice. No train is taken to have run while it could still
  be waiting within its limit.
- Everyone who is said to make the train has their full transfer time, with all the holds in place.
- A train is held only as advised, and only for a feeder's passengers. The hold never ends before
  they're ready, and ends less than a minute after the last of them are.
- A wait that's allowed ends at its passengers' first whole minute. If that would put a train over
  its limit, or delay a feeder of this or an earlier departure, it ends just when they're ready. The
  hold is the longest of those waits.
- Any departure that the holds make later, alone or together, is within its train's waiting limit.
- A connection is given up only if even a wait to the second would put a train over its limit, or
  delay a feeder of this or an earlier departure. The reason that's given is true.
- Each wait is weighed on top of the holds on earlier departures, and the delays listed for it are
  exactly those that it then causes. A hold on a later departure can add to them.
- A hold or a release counts transfer time from the past only if a report has the feeder in. If
  passengers are said to make the train and no report has their feeder in, it stays for at least
  another minute.
- A release names the soonest time that the forecast allows, and the forecast never has a train
  leaving sooner than it's told to.
- A release onto a single track waits while a trusted train that has entered it, or is due onto it
  first, isn't reported off it. It's then at least the clearance, and at least a minute, after the
  time of the board.
- A departure gets a request to confirm just when a train listed under "Relies on" is in doubt. It
  always gets one if that's true of its own train, a feeder that isn't cancelled, or a train that a
  wait is shown to delay. The same goes for a train that only the whole minute would have delayed,
  if that minute was within the held train's own limit. A request lists at most 20 trains.

**What's only tested**
- Which other trains advice relies on is only tested. That includes asking to confirm when the train
  in front on a single track is in doubt, which is what keeps a conflicting train's contradicted
  arrival from freeing the track. That a request lists its own train and its feeders is only tested
  too.
- That a train keeps a single track while it stands at a halt on its way through is only tested.
- Reading the trains, limits and connections from the JSON is only tested, and so is putting the
  advice into words.
- Of the file of answers, it's only tested that every good line counts, in the order that they were
  learned, and which train, stop and time it means. So is naming every bad line, and refusing a pipe.
- A panic isn't ruled out: indexes and sums are checked as the program runs.

These rules are tested on random days, on a line with halts where trains often go out of turn:

- With every position trusted, the holds and the forecast are those of a step-by-step model, and
  nothing asks to confirm (10,000 days each with up-to-date reports, old ones, early trains and
  branch lines, and 20,000 with cancellations). Each day is played in steps of a minute, and again
  in steps of 20 s, where holds have to be rounded.
- With one or several trains stale, missing or conflicting, any hold or release is what their true
  positions would have led to (10,000 days of each, and as many with branch lines and with
  cancellations, in steps of both sizes). That leaves out a train in doubt that has run early, and
  one that was never reported and is so late that it's taken to have run.
- A train that's cancelled by mistake, after it has left, has to be confirmed, and changes no hold or
  release that's still given (5,000 days).
- Whichever reports are lost, a feeder that a hold or a release takes to be in had really arrived,
  and no train is sent off at once onto a single track while a reported train in front, trusted or
  not, may still be on it (10,000 days each, and as many for the track with cancellations, right or
  wrong).
- A false report that a newer one from further back contradicts changes no hold or release that's
  given (5,000 days, and as many with trains in doubt).
- No time in the advice is later for the reported arrivals of a train that it doesn't list (3,000
  days).
- Repeated, corrected and shuffled reports lead to the same plan (3,000 days).
- The printed board, read back, has the plan's verdicts, times, delays and reports, both in full and
  for one station (1,500 days).

What's left of generated reports and answers is compared with a plain model. The wording, the
options, bad lines, rereading the file, polling through failures, and the warning about a skipped end
are tested by examples.

## Time and memory

These figures are for fetching and printing one board, on two made-up days of 10,000 trains. They're
with the default options, unless one is named.

- **200 separate lines** (test/whole_country.py). With 150,000 up-to-date reports and 200 late
  connections, it takes under 4 s and 120 MB. Each further late connection adds about 4 ms, or twice
  that if its whole minute is ruled out for another train's sake. A file of 150,000 answers adds about
  30 MB, and little time.
- **One grid of single tracks, which all the trains share** (test/no_reports.py). 15 hours into the
  day, it takes under 5 s and 250 MB, whether the reports are up to date, hours old or missing.

A long `--ahead` is much slower where trains share tracks, since each hold or release relies on more
of them. An hour into the grid's day, with every train on time, `--ahead 18h` takes about 100 s and
350 MB, even with `--station`. The board is that old by the time it's printed.
