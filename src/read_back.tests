// Reads the boards of random days as a dispatcher would, and sets them beside their plans.
import random
import ./advice { Advice, Delay, Plan, Transfer }
import ./board { render }
import ./days { Advised, Hop, Railway, random_day }
import ./reports { Report, Source }
import ./samples { at }
import ./situation { Situation }

// What a line says, without the words that only join it up.
type Fact = key(Text) | train(Text) | station(Text) | cites(Source) | clock(Moment) | span(Duration)

const key_words: List<Text> = [
  "HOLD", "RELEASE", "CONFIRM", "No", "Wait", "Don't", "OVER", "delay", "arrives", "arrived",
  "Relies", "no", "NO", "STALE", "CONFLICTING", "standing", "left", "reached", "reaches",
]

fn read_line(line: Str) -> List<Fact> {
  words = line.words().map(word => word.trim_chars(ascii_set("()+,.:")))
  var facts = List<Fact>()
  for index, word in words {
    before = words.get(index - 1) else ""
    if key_words.has(word) {
      facts.push(:key(word))
    } else if word.has(':') {
      facts.push(:clock(at(word)))
    } else if before == "report" and word != "yet" {
      facts.push(:cites(:server(word)))
    } else if word.size > 1 and word[1].is_digit() and word[0] is 'T' | 'S' {
      facts.push(if word[0] == 'T' { :train(word) } else { :station(word) })
    } else if before == "on" and word == "time" {
      facts.push(:span(0s))
    } else if before.to_int() is some(count) {
      if words.get(index - 2) == "min"
          and word == "s"
          and edit facts.last_where(_ => true) is some(:span(sum)) {
        sum += 1s * count
      } else {
        facts.push(:span(if word == "min" { 1m * count } else { 1s * count }))
      }
    }
  }

  facts
}

// Times and delays are shown to the second, and never as less than they are.
fn clock(moment: Moment) -> Fact { :clock(at("10:00") + whole_seconds(moment - at("10:00"))) }

// An early train counts as on time.
fn Expected.delay(self, moment: Moment, due: Int) -> Fact {
  :span(whole_seconds(max(moment - @railway.moment(due), 0s)))
}

fn whole_seconds(length: Duration) -> Duration { 1s * length.ms().ceil_div(1000) }

// The facts that a board has to give. Names and schedules come from the railway itself.
data Expected { railway: Railway, situation: Situation, lines: List<List<Fact>> = [] }

fn Expected.add_board(edit self, plan: Plan, station: Int?) {
  @lines.push([clock(@situation.now)])
  shown = plan.advice.filter(one => station is none or @railway.hops[one.leg].from == station)
  if shown.is_empty() { @lines.push([:key("No")]) }
  for one in shown { @add_advice(one) }
}

fn Expected.add_advice(edit self, one: Advice) {
  hop = @railway.hops[one.leg]
  departure: List<Fact> = [:train("T{hop.train}"), :station("S{hop.from}")]
  leaving: List<Fact> = [clock(one.departure), @delay(one.departure, hop.departs)]
  doubted = one.relies_on.listed.filter(train => @situation.positions[train].needs_confirming())
  @lines.push(match one.verdict {
    :hold => [Fact.key("HOLD")] + departure + leaving
    :release => [Fact.key("RELEASE")] + departure + leaving
    :confirm => [Fact.key("CONFIRM")]
      + doubted.map(train => Fact.train("T{train}"))
      + departure
      + [clock(@railway.moment(hop.departs))]
  })

  for transfer in one.transfers {
    if one.verdict is :confirm {
      @lines.push(@arrival(transfer))
    } else {
      @lines.push(@arrival(transfer) + [clock(transfer.ready)] + @outcome(hop, transfer))
      @add_spread(transfer.delays)
    }
  }

  @lines.push([:key("Relies")])
  for train in one.relies_on.listed { @add_position(train) }
}

fn Expected.arrival(self, transfer: Transfer) -> List<Fact> {
  feeder = @railway.hops[transfer.connection.feeder]
  name = Fact.train("T{feeder.train}")
  (time, late) = (clock(transfer.arrival), @delay(transfer.arrival, feeder.arrives))
  match @situation.progress[transfer.connection.feeder] {
    :done(report) => [name, :key("arrived"), time, late, :cites(report.source)]
    :ahead | :under_way => [name, :key("arrives"), time, late]
    :cancelled(_) => panic("nothing is cancelled on these days")
  }
}

fn Expected.outcome(self, hop: Hop, transfer: Transfer) -> List<Fact> {
  limit = Fact.span(1m * @railway.limits[hop.train])
  match transfer.outcome {
    :needs_no_wait => [:key("No")]
    :can_wait => [:key("Wait")]
    :over_own_limit => [:key("Don't"), @delay(transfer.ready, hop.departs), limit]
    :over_limit => [:key("Don't")]
    :delays_a_feeder => [:key("Don't"), :key("delay")]
  }
}

fn Expected.add_spread(edit self, delays: [Delay]) {
  for train in Set.of(delays.map(one => @railway.hops[one.leg].train)) {
    limit = @railway.limits[train]
    var line: List<Fact> = [:train("T{train}"), :span(1m * limit)], end = List<Fact>()
    for one in delays.filter(one => @railway.hops[one.leg].train == train) {
      hop = @railway.hops[one.leg]
      line.append([:station("S{hop.from}"), @delay(one.times.departure, hop.departs)])
      if one.times.departure > @railway.moment(hop.departs + limit) { line.push(:key("OVER")) }
      end = [:key("reaches"), :station("S{hop.to}"), @delay(one.times.arrival, hop.arrives)]
    }

    @lines.push(line + end)
  }
}

fn Expected.add_doubts(edit self, trains: [Int], station: Int?) {
  calling = trains.filter(
    train => @railway.hops.any(
      hop => hop.train == train and (station is none or hop.from == station or hop.to == station)
    )
  )
  if not calling.is_empty() { @lines.push([:key("CONFIRM")]) }
  for train in calling { @add_position(train) }
}

fn Expected.add_position(edit self, train: Int) {
  facts: List<Fact> = match @situation.positions[train] {
    :not_due => [:key("no")]
    :missing => [:key("NO")]
    :fresh(report) | :finished(report) => citation(report)
    :stale(report) => [Fact.key("STALE")] + citation(report)
    :disputed(furthest, newer) => [Fact.key("CONFLICTING")] + citation(furthest) + citation(newer)
    :not_running | :overrun(_, _, _) => panic("nothing is cancelled on these days")
  }

  @lines.push([Fact.train("T{train}")] + facts)
}

fn citation(report: Report) -> List<Fact> {
  verb = match report.event {
    :standing => "standing"
    :departed => "left"
    :arrived => "reached"
  }

  [
    :key(verb),
    :station(report.station),
    clock(report.actual),
    :cites(report.source),
    clock(report.seen_at),
  ]
}

test "a board gives the plan's verdicts, times and reports, for every station and for each" {
  set_time_limit(120s)
  var keys_seen = Set<Fact>()
  for seed in 0..1500 {
    var rng = random.new(u64(seed))
    day = random_day(edit rng)
    (sent, doubts) = day.reports_with_doubts(edit rng)

    // Some trains that aren't due yet have no report, and events fall between whole seconds.
    reports = sent
      .filter(
        report => report.scheduled <= day.moment(day.now)
          or report.event is not :standing
          or doubts.size > 1
      )
      .map(report => Report {
        ..report,
        actual: report.actual - 1ms * rng.below(60_000) * rng.below(2),
      })

    Advised { table, situation, plan } = day.advise(reports)
    for station in [none, some(rng.below(6))] {
      var expected = Expected { railway: day.railway, situation }
      expected.add_board(plan, station)
      expected.add_doubts(situation.trains_to_confirm(table).map(train => Int(train)), station)

      name = station.map(number => "S{number}")
      printed = render(table, situation, plan, name)
        .lines()
        .filter(line => not line.is_empty())
        .map(read_line)
      expect printed == expected.lines
      for line in printed { keys_seen.extend(line.filter(fact => fact is :key(_))) }
    }
  }

  // Every kind of line has come up.
  expect key_words.filter(word => not keys_seen.has(:key(word))) == []
}
