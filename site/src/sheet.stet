// Everything that the pilot has entered: one aircraft, and one day of flying it.
import json { Json }
import ./day { Day, Load, Stop, StopId }
import ./ids { are_distinct }
import ./papers { CompartmentId, Papers }
import ./suggestions { Remedy }
import ./moves
import ./ways

// The `where` also turns away a saved sheet that the page couldn't show or mend.
pub data Sheet { papers: Papers, day: Day }
  where has_distinct_ids(papers, day)
    and has_pilot(day)
    and day.loads.all(load => is_in_known_places(load, papers, day))

pub Sheet is Json { is_saved = true }

fn has_distinct_ids(papers: Papers, day: Day) -> Bool {
  are_distinct(papers.compartments.map(it => Int(it.id)))
    and are_distinct(papers.limit_rows.map(it => it.id))
    and are_distinct(day.loads.map(it => Int(it.id)))
}

fn has_pilot(day: Day) -> Bool {
  day.loads.filter(load => load.kind == :pilot) is [pilot]
    and day.legs().all(leg => day.carries(pilot, leg))
}

fn is_in_known_places(load: Load, papers: Papers, day: Day) -> Bool {
  [load.pickup, load.drop_off].all(stop => stop is none or day.position(stop) is not none)
    and (load.compartment is none or papers.compartments.any(it => load.compartment == it.id))
}

// This is a suggestion's button. It leaves just the day that the suggestion was checked on.
pub fn Sheet.apply(edit self, remedy: Remedy) {
  claim identical(@papers, old @papers) and match remedy {
    :move(move) => identical(@day, moves.after(old @day, move))
    :way(way) => identical(@day, ways.after(old @day, way))
  }

  // A move takes no second load along.
  claim if remedy is :move(_) {
    every later in 0..@day.loads.size {
      every earlier in 0..later {
        (old @day).loads.get(earlier) == @day.loads[earlier]
          or (old @day).loads.get(later) == @day.loads[later]
      }
    }
  }

  @day = suggestions.after(@day, remedy)
}

pub fn Sheet.remove_compartment(edit self, id: CompartmentId) {
  for edit load in @day.loads {
    if load.compartment == id { load.compartment = none }
  }

  @papers.compartments.retain(compartment => compartment.id != id)
}

// The sample's day is as fictional as its aircraft, so all that stays is a pilot with no weight.
pub fn Sheet.start_own_aircraft(edit self) {
  claim @papers == (old @papers).blanked()

  // Whatever she had typed, the day has no figure left to count.
  claim @day.stops.size == 2 and every stop in @day.stops { stop == Stop { id: stop.id } }
  claim @day.burns.is_empty() and @day.reserve is none
  claim @day.loads is [pilot] and pilot.kind == :pilot and pilot.weight is none
  claim every pilot in @day.loads {
    any before in (old @day).loads {
      before.kind == :pilot and before.compartment == pilot.compartment
    }
  }

  @papers = @papers.blanked()
  kept = @day.loads.first_where(load => load.kind == :pilot) else panic("a sheet has a pilot")
  (first, last) = (StopId(1), StopId(2))
  @day = Day {
    stops: [Stop { id: first }, Stop { id: last }],
    loads: [Load { ..kept, weight: none, pickup: first, drop_off: last }],
  }
}
