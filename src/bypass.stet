// Finds runs that may use a single track without listing its ends. The timetable has no map, so a
// run like that can't be told from one over another line. It's warned of, and not refused.
import ./timetable { LegId, Timetable, TrainId }

// The leg is on no single track, though `witness` takes one between the same two stations.
pub data Bypass { leg: LegId, witness: TrainId }

// There's one for each pair of stations, with the first leg that runs between them.
pub fn find_all(table: Timetable) -> List<Bypass> {
  direct = direct_runs(table)
  var witnesses = Map<LegId, TrainId>()
  for witness, train in table.trains {
    for index, first in train.legs {
      from = table.legs[first].from
      runs = direct.get(from) else continue
      var passed = Set.of([from]), has_taken_single_track = false
      for id in train.legs[index..] {
        to = table.legs[id].to
        if passed.has(to) { break }  // It has turned back.
        passed.add(to)
        if table.section_of[id] is not none { has_taken_single_track = true }
        if has_taken_single_track and runs.get(to) is some(leg) {
          _ = witnesses.get_or_insert(leg, witness)
        }
      }
    }
  }

  witnesses.map((leg, witness) => Bypass { leg, witness }).sorted_by(bypass => bypass.leg)
}

// For two stations, in either order, the first leg between them that's on no single track.
fn direct_runs(table: Timetable) -> Map<Text, Map<Text, LegId>> {
  var runs = Map<Text, Map<Text, LegId>>()
  for id, leg in table.legs {
    if table.section_of[id] is none {
      _ = runs.get_or_insert(leg.from, Map()).get_or_insert(leg.to, id)
      _ = runs.get_or_insert(leg.to, Map()).get_or_insert(leg.from, id)
    }
  }

  runs
}

pub fn Bypass.warning(self, table: Timetable) -> Text {
  leg = table.legs[@leg]
  (name, witness) = (table.trains[leg.train].name, table.trains[@witness].name)
  "{name} meets no trains between {leg.from} and {leg.to}, where {witness} takes a single track. "
    + "If it takes that track too, list both ends as its stops."
}
