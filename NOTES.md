# Notes

## Rules that must always hold
An answer counts as a report in all these rules, and a report that's set aside doesn't.

1. No forecast has a train leaving before its scheduled time.
2. A hold gives the passengers that it's for their full transfer time, and ends less than a minute
   after the last of them are ready.
3. Holds never push a train past its waiting limit, alone or all together.
4. A stale position always produces a request to confirm. Advice that depends on a train in doubt is
   never a hold or a release, but a request that names such a train, however many there are.
5. The order in which reports come makes no difference to the advice.
6. A connection that can be held within these rules isn't given up, unless the wait would delay a
   feeder of that departure or an earlier one.
7. While no report has a feeder in, no hold or release counts its transfer time from the past, and no
   train is told to leave at once with "No wait is needed" for it.
8. No hold or release counts a transfer or a clearance from an arrival that a newer report from
   further back contradicts.
9. No advice counts on a train leaving sooner than the same board tells it to.
10. A train whose stops put it on a single track is never left out of the meetings there, unless
    it's cancelled before it enters. No cancellation frees a track that a report has the train on.
11. No train is released to enter a single track at once while a train in front of it, whose
    position is trusted, isn't reported off that track.
12. The file of answers is never written to, and only what it held when it was last read counts.
13. Every line in that file, other than blanks and comments, is used or named as bad, or else the
    command says that it can't read the file.

## Other rules
- Of two cancellations from the same stop, the one further up the file is cited.
- A cancellation's time only picks the departure, so it needn't be exactly the scheduled one.
- A train that was never reported, and is cancelled from a later stop, stays missing for as long as
  if it weren't cancelled.
- A `standing` line is too far from the schedule only if it's over 12 hours from each of the train's
  departures there, whichever call it means.
- If two dates put a line's time equally near when it was learned, the earlier is meant.
- The file of answers is UTF-8, with or without a byte-order mark. A line that isn't is malformed,
  unless it's a comment. Hours have two digits, and names are spelled exactly as in the timetable,
  so a name with a semicolon can't be given.
- Like a pipe, a terminal or any other device can't be the file of answers, except for /dev/null.
- A train that has been reported is never forgotten just because time passes. If it was last seen on
  a single track, advice there asks to confirm all day. If it had a connection ahead, the command
  never says that the timetable has run out.
- Only a departure that gets advice keeps the command going once the timetable has run out. A
  position that's still to be confirmed doesn't.
- Departures are weighed in scheduled order, so an earlier hold has first call on a train's limit.
- A hold is refused if it would delay a feeder of its own, or of a departure weighed before it, even
  if that connection is lost anyway. If it's in doubt whether that departure has gone, the board
  asks to confirm.
- A release that's queuing behind a departure weighed after it has to be confirmed if that one does.
- A wait relies on a reported arrival whose clearance makes another train so late that the wait
  doesn't delay it. A clearance that only ties with another cause isn't relied on.
- A train that's released late is that late for its own meetings and connections.
- Trains take a single track in scheduled order, behind any that have entered it out of turn.
- A train that runs early is forecast, and shown, as on time, so it keeps a single track up to its
  scheduled arrival. But an arrival that's reported keeps its time, and frees the track.
- Once an arrival has superseded a report of standing, only a report that's newer than that arrival
  can conflict.
- Of a conflicting train, the board cites the furthest report and the newest. Advice that depends on
  a single track between the two has to be confirmed. So does advice on any other track, if a newer
  report contradicts that train's arrival at the end of it.
- A report is ignored, and counted on standard error, if it's malformed, matches no stop of its
  train, was seen before it happened, or is dated over a minute ahead of our clock.
- A timetable that contradicts itself is refused whole, as when two trains share a single track or
  a connection is too tight on schedule. Train names must be unique, and some train must call at
  each station of a single track.
- A train may start, finish or turn back at a halt, or leave it by another single track. Any other
  line that branches off there needs the halt to be made an end.
- If a train calls twice at a connection's station, the closest pair of calls that works is meant.
- The servers' times keep their fractions of a second, though our clock's doesn't, even to judge
  whether a report is ahead of it. Printed times and delays are rounded up to the second.
- A server's reply may have up to 256 MB.
