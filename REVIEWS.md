# Reviews

## 2027-01-07, of 891961a

Everything below was seen in the built program, with servers on the loopback address. Times are
shifted so that the board is at 10:00. Unless a case says otherwise:

- R 711 (limit 0) leaves Olbramovice at 09:30, calls at Tábor from 09:54 to 09:56, and reaches Veselí
  at 10:20.
- Os 1 (limit 10 min) leaves Tábor at 09:59 and reaches Slapy at 10:08.
- Passengers change from R 711 to Os 1 at Tábor, in 4 min.
- Report b: Os 1 is standing at Tábor since 09:50, seen at 10:00.

### Bugs, worst first

**1. An arrival that a newer report has shown to be false is believed again, and passengers lose
their train.**

- Input: report g has R 711 arrived at Tábor at 09:54, seen at 09:54. Report e has it departed
  Olbramovice at 09:36, seen at 09:59, so it still hadn't arrived then. The board rightly asks to
  confirm. The dispatcher answers `2027-03-01 10:00; R 711; standing; Tábor; 10:00`.
- Right answer: `HOLD Os 1 at Tábor until 10:04 (+5 min)`, which is what it says without g, or else
  still a request to confirm. Both later sources have R 711 in after 09:59. SPEC.md wants the full
  transfer time, and rule 6 keeps a connection that can be held.
- The program releases Os 1 at once, and nothing is marked as conflicting:

      R 711 had arrived by 09:54 (on time, report g), and its passengers need until 09:58. No wait is needed.
      Relies on:
        Os 1: standing at Tábor since 09:50 (report b, as of 10:00)
        R 711: standing at Tábor since 10:00 (line 1, as of 10:00)

- It needs no file of answers. A report of R 711 standing at Tábor since 10:00, or leaving it then,
  does the same. With the standing report, and g at 09:58, it says `HOLD Os 1 at Tábor until 10:02`,
  which gives passengers 2 of their 4 min, against rule 2. An `arrived` answer gives the right hold.

**2. Answers from a pipe are all dropped, without a word.**

- Input: report g has R 711 arrived at Tábor at 09:54, seen at 10:00. answers.txt takes that back,
  with `2027-03-01 10:00; R 711; departed; Olbramovice; 09:37`. Run
  `cat answers.txt | tmp/main --once --answers /dev/stdin`.
- Right answer: `HOLD Os 1 at Tábor until 10:05 (+6 min)`, as with `--answers answers.txt`, or else
  exit 2, as with `--answers -`. README.md has each line either count or be named as bad.
- The program releases Os 1 at once, with `No wait is needed.`, nothing on standard error, and exit
  0. A cancellation is lost in the same way, and so with `--answers <(cat answers.txt)`.

**3. A release doesn't cite the report that its time comes from.**

- Input: Tábor to Slapy is a single track, with a clearance of 3 min. Os 2 leaves Slapy at 09:45 and
  reaches Tábor at 09:54. Report x has it arrived there at 10:00, and report g has R 711 arrived at
  09:54. Both were seen at 10:00.
- Right answer: the release for 10:03, with Os 2 and report x under `Relies on`. SPEC.md has advice
  printed with the report relied on, and only x makes it 10:03.
- The program says `RELEASE Os 1 at Tábor, to leave at 10:03 (+4 min)` and `No wait is needed.`, and
  cites b and g. Neither Os 2 nor x is anywhere on the board, so the dispatcher can't see why the
  train has to stand for 3 min, or which report to check.

### For the owner to decide

1. **Should a report with an impossible time be believed?** R 711 "arrived" at Tábor at 09:54, though
   another report has it leaving Olbramovice at 09:55. Or its `actual` is a placeholder, such as
   `1970-01-01T00:00:00Z`. Each time it's `on time`, and Os 1 is released with no warning.
2. **Does a train that starts or finishes at a halt stand clear of the line?** Os 2 is reported in at
   the halt Slapy, where it finishes, or standing there before it starts. Os 1 is released through
   Slapy at once, and Os 2 isn't mentioned. Yet a cancellation from a halt is refused because the
   train would block the line.
3. **Should a hold show the connections that it breaks?** Holding Os 1 until 10:06 gets it to Slapy
   at 10:15, too late for R 9 (limit 0) at 10:13. The hold's lines don't mention R 9, so with
   `--station Tábor` the dispatcher never sees that cost.
4. **Should a train in doubt be taken not to have run early?** Os 2 is due onto the single track at
   10:10, and was last seen standing at its far end at 09:50. It's listed as stale, but Os 1 is
   released onto that track at once.

These gaps are deliberate, and README.md or NOTES.md has them. They're listed since each could hurt:

5. **A hold can end while a train is coming the other way.** One board holds Os 1 until 10:12, and
   also holds Os 2 at a halt on its single track, which then isn't free until 10:18. Os 1's own advice
   gives no sign of that, and its delays are 6 min too small. Only Os 2's has the true ones.
6. **Os 1 is released at once onto a single track** while a train is reported standing at a junction
   halt on it. It's also released when the train due the other way is stale and cancelled, and when
   that train was never reported and is taken to have run.
7. **A very late train keeps its turn.** With Os 2 standing three hours late, two stations away, Os 1
   is released `to leave at 13:15 (+196 min)` over an empty track.

### What else was tried, with no bug found

- Rounding: a second either side of a whole minute, and limits at and a second under the exact and
  the rounded wait, for the held train and for one that it meets.
- About 50,000 random days on a network with junction halts, turn-backs and trains out of turn, with
  one train stale or falsely reported. Every hold and release that was still given matched the one
  from true positions. Another 28,000 with nonsense reports, answers and cancellations caused no panic.
- A connected grid of 9,360 trains and 13,000 connections, also with no reports, a frozen feed and
  `--ahead 12h`: under 1 s and 130 MB each.
- Replies that drip, fail, redirect, are cut short or are empty; URLs with queries; malformed and
  repeated reports; a connection listed twice; and years from 0 to 9999.
- A file of answers behind a link, deleted and emptied while in use, and in UTF-16.

A board across a clock change wasn't tried, since the built program reads the real clock.
