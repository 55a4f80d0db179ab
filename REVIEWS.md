# Reviews

## 2027-01-07, of 891961a

Everything below was seen in the built program, with servers on the loopback address. Times are
shifted so that the board is at 10:00. Unless a case says otherwise:

- R 711 (limit 0) leaves Olbramovice at 09:30, calls at Tábor from 09:54 to 09:56, and reaches Veselí
  at 10:20.
- Os 1 (limit 10 min) leaves Tábor at 09:59 and reaches Slapy at 10:08.
- Passengers change from R 711 to Os 1 at Tábor, in 4 min.
- Report b: Os 1 is standing at Tábor since 09:50, seen at 10:00.

### Bugs, worst first

**1. An arrival that a newer report has shown to be false is believed again, and passengers lose
their train.**

- Input: report g has R 711 arrived at Tábor at 09:54, seen at 09:54. Report e has it departed
  Olbramovice at 09:36, seen at 09:59, so it still hadn't arrived then. The board rightly asks to
  confirm. The dispatcher answers `2027-03-01 10:00; R 711; standing; Tábor; 10:00`.
- Right answer: `HOLD Os 1 at Tábor until 10:04 (+5 min)`, which is what it says without g, or else
  still a request to confirm. Both later sources have R 711 in after 09:59. SPEC.md wants the full
  transfer time, and rule 6 keeps a connection that can be held.
- The program releases Os 1 at once, and nothing is marked as conflicting:

      R 711 had arrived by 09:54 (on time, report g), and its passengers need until 09:58. No wait is needed.
      Relies on:
        Os 1: standing at Tábor since 09:50 (report b, as of 10:00)
        R 711: standing at Tábor since 10:00 (line 1, as of 10:00)

- It needs no file of answers. A report of R 711 standing at Tábor since 10:00, or leaving it then,
  does the same. With the standing report, and g at 09:58, it says `HOLD Os 1 at Tábor until 10:02`,
  which gives passengers 2 of their 4 min, against rule 2. An `arrived` answer gives the right hold.

**2. Answers from a pipe are all dropped, without a word.**

- Input: report g has R 711 arrived at Tábor at 09:54, seen at 10:00. answers.txt takes that back,
  with `2027-03-01 10:00; R 711; departed; Olbramovice; 09:37`. Run
  `cat answers.txt | tmp/main --once --answers /dev/stdin`.
- Right answer: `HOLD Os 1 at Tábor until 10:05 (+6 min)`, as with `--answers answers.txt`, or else
  exit 2, as with `--answers -`. README.md has each line either count or be named as bad.
- The program releases Os 1 at once, with `No wait is needed.`, nothing on standard error, and exit
  0. A cancellation is lost in the same way, and so with `--answers <(cat answers.txt)`.

**3. A release doesn't cite the report that its time comes from.**

- Input: Tábor to Slapy is a single track, with a clearance of 3 min. Os 2 leaves Slapy at 09:45 and
  reaches Tábor at 09:54. Report x has it arrived there at 10:00, and report g has R 711 arrived at
  09:54. Both were seen at 10:00.
- Right answer: the release for 10:03, with Os 2 and report x under `Relies on`. SPEC.md has advice
  printed with the report relied on, and only x makes it 10:03.
- The program says `RELEASE Os 1 at Tábor, to leave at 10:03 (+4 min)` and `No wait is needed.`, and
  cites b and g. Neither Os 2 nor x is anywhere on the board, so the dispatcher can't see why the
  train has to stand for 3 min, or which report to check.

### For the owner to decide

1. **Should a report with an impossible time be believed?** R 711 "arrived" at Tábor at 09:54, though
   another report has it leaving Olbramovice at 09:55. Or its `actual` is a placeholder, such as
   `1970-01-01T00:00:00Z`. Each time it's `on time`, and Os 1 is released with no warning.
2. **Does a train that starts or finishes at a halt stand clear of the line?** Os 2 is reported in at
   the halt Slapy, where it finishes, or standing there before it starts. Os 1 is released through
   Slapy at once, and Os 2 isn't mentioned. Yet a cancellation from a halt is refused because the
   train would block the line.
3. **Should a hold show the connections that it breaks?** Holding Os 1 until 10:06 gets it to Slapy
   at 10:15, too late for R 9 (limit 0) at 10:13. The hold's lines don't mention R 9, so with
   `--station Tábor` the dispatcher never sees that cost.
4. **Should a train in doubt be taken not to have run early?** Os 2 is due onto the single track at
   10:10, and was last seen standing at its far end at 09:50. It's listed as stale, but Os 1 is
   released onto that track at once.

These gaps are deliberate, and README.md or NOTES.md has them. They're listed since each could hurt:

5. **A hold can end while a train is coming the other way.** One board holds Os 1 until 10:12, and
   also holds Os 2 at a halt on its single track, which then isn't free until 10:18. Os 1's own advice
   gives no sign of that, and its delays are 6 min too small. Only Os 2's has the true ones.
6. **Os 1 is released at once onto a single track** while a train is reported standing at a junction
   halt on it. It's also released when the train due the other way is stale and cancelled, and when
   that train was never reported and is taken to have run.
7. **A very late train keeps its turn.** With Os 2 standing three hours late, two stations away, Os 1
   is released `to leave at 13:15 (+196 min)` over an empty track.

### What else was tried, with no bug found

- Rounding: a second either side of a whole minute, and limits at and a second under the exact and
  the rounded wait, for the held train and for one that it meets.
- About 50,000 random days on a network with junction halts, turn-backs and trains out of turn, with
  one train stale or falsely reported. Every hold and release that was still given matched the one
  from true positions. Another 28,000 with nonsense reports, answers and cancellations caused no panic.
- A connected grid of 9,360 trains and 13,000 connections, also with no reports, a frozen feed and
  `--ahead 12h`: under 1 s and 130 MB each.
- Replies that drip, fail, redirect, are cut short or are empty; URLs with queries; malformed and
  repeated reports; a connection listed twice; and years from 0 to 9999.
- A file of answers behind a link, deleted and emptied while in use, and in UTF-16.

A board across a clock change wasn't tried, since the built program reads the real clock.

## 2027-01-07, a second review, of 58cc488

The code is the same as in the review above, so its bugs stand. This one uses the same trains, times
and report b, and also report e: R 711 departed Olbramovice at 09:37, seen at 10:00.

The big day in bugs 1 and 3 has 10,000 trains, the size that README.md gives. Its stations are a grid
of 35 by 35, and each edge is a single track of 7 min, with a clearance of 1 min. Each train (limit
10 min) starts at a random place and time within 18 hours. It takes a random path of up to 12 stops,
using each track in its first free slot. At its first station it's fed, in 4 min, by the last train in
4 to 30 min before, which makes 8,900 connections. So trains share tracks across the whole network.
With up-to-date reports, on time or late, a board takes under 1 s and 120 MB, and is under 0.5 MB long.

### Bugs, worst first

**1. Started while the reports are down, it takes 1.8 GB of memory and prints an 810 MB board.**

- Input: the big day, 15 hours in, with `--once` and no other option. The reports server answers 503,
  or `{"reports": []}`. That's a restart in the evening, during an outage.
- Right answer: requests to confirm that a dispatcher can read, within seconds. README.md says that the
  command carries on after a failed poll, and gives under 4 s and 120 MB for a day of this size.
- The program takes over 30 s, and prints 12.9 million lines for 1,602 departures. A single `CONFIRM`
  headline names up to 8,256 trains, most of which were due to finish hours ago. With `--station`, it
  still takes 27 s, and prints 16,598 lines for 3 departures.
- It needs no restart. Nine hours in, reports that stopped 4 hours before give a board of 52 MB.

**2. Two sources that agree on where a train is are called conflicting, and the hold is withdrawn.**

- Input: the dispatcher answers `2027-03-01 09:59; R 711; standing; Tábor; 09:58`. Then the server
  catches up with report g, in place of e: R 711 arrived at Tábor at 09:58, seen at 10:00.
- Right answer: `HOLD Os 1 at Tábor until 10:02 (+3 min)`, which is what it says with g alone. Both
  have the train at Tábor since 09:58. NOTES.md makes a train conflicting when a newer report is "from
  further back", and g is from the same station.
- The program gives no advice, and asks to confirm what the dispatcher has just confirmed:

      CONFIRM the position of R 711 before deciding on Os 1 at Tábor (due out at 09:59)
      ...
        R 711: CONFLICTING, standing at Tábor since 09:58 (line 1, as of 09:59), but reached Tábor at 09:58 (report g, as of 10:00)

- A `standing` report in place of the answer does the same. If the train is also cancelled from Tábor,
  it's still conflicting three hours later, though README.md says that its run is finished once it's
  reported in or standing there.

**3. A long `--ahead` takes minutes, even for one station.**

- Input: the big day, 1 hour in, with every train on time and freshly reported. Run it with
  `--once --station NAME --ahead 18h --stale-after 5m`, to see the rest of one station's day.
- Right answer: that station's 5 releases, within seconds. No wait has to be weighed.
- The program takes 182 s, so the board is 3 min old when it's printed. `--ahead 12h` takes 44 s, and
  `--ahead 6h` under 1 s.

### For the owner to decide

1. **Should a `standing` answer mean a departure that was due before the train stood there?** Os 1 is
   a shuttle: Tábor 09:00, Slapy 09:10 to 09:12, Tábor 09:22 to 10:02, Slapy 10:12. It's reported on
   time up to its arrival at 09:22, which is now stale, and there's no report b. The dispatcher truly
   answers `2027-03-01 10:00; Os 1; standing; Tábor; 09:22`. That's nearer 09:00 than 10:02, so the
   whole round trip is set aside. With no warning, the board says `RELEASE Os 1 at Tábor, to leave at
   11:02 (+60 min)` and `No wait is needed.` The same facts as a report give `HOLD Os 1 at Tábor until
   10:05`. This follows README.md's rule of the nearest call to the letter, so it isn't listed as a
   bug, but it's the most harmful answer that this review saw.
2. **Should the board show which call a line was taken to mean?** Os 1 leaves Tábor at 10:30 and again
   at 22:40. `2027-03-01 10:00; Os 1; cancelled; Tábor; 22:40` cancels it from 10:30. README.md says to
   wait until it's under 12 hours off, but the line isn't refused, and the board says only
   `Os 1: from Tábor (line 1)`.
3. **Should two trains that are reported on one single track be confirmed?** Os 1 stands at the halt
   Slapy, bound for Malšice. Os 2 is freshly reported to have left Malšice towards it. Os 1 is released
   at once, and Os 2 isn't mentioned. Rule 10 covers only entering the track.
4. **Should an arrival at a first stop, or a departure from a last one, count?** A regional timetable
   may list both, and is accepted. But reports of them are ignored, as `matches no stop in the
   timetable`. So a feeder that's reported to have left its last stop is still `STALE`, and a train
   that has just come in at its first has `no report yet`.

These gaps are deliberate, and README.md or NOTES.md has them. They're listed since each could hurt:

5. **Trains that ran before the reports began can block advice.** Os 2 was due over Os 1's single track
   at 06:00, and was never reported. Os 1 gets `CONFIRM the position of Os 2`, though Os 2 isn't in the
   list to confirm. On the big day, with a server that drops a train 15 min after it finishes, 226 of
   568 departures got no advice after a restart, with every running train fresh.
6. **A false report that a train has left hides its connection.** Os 1 is reported gone at 09:59, and
   the newer report b has it standing. It's listed as conflicting, but under `No connections are
   coming up.`, while R 711's passengers need it held.

### What else was tried, with no bug found

- Boards across both clock changes and midnight, in a test that isn't committed. Holds and delays are
  right. In the repeated hour, a board at 02:57 holds a train `until 02:05`, with no zone given.
- 250 polls in a row with a file of answers: memory and open files stay level. SIGINT and SIGTERM
  during a poll and between polls, and a full disk for the board.
- URLs with a trailing slash, doubled slashes and escapes. Replies with gzip or a byte-order mark.
- One report with a repeated key, deep nesting, a huge number or a lone surrogate is skipped alone.
  A byte that isn't UTF-8, or a `NaN`, fails the whole poll, and says so.
- Times with fractions, other forms of offset, no offset and a leap second. Names with no-break spaces,
  soft hyphens and quotes. Huge and malformed options, the largest limit, and an empty timetable.
