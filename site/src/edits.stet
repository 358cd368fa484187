// The changes to a day that take more than setting one field.
import ./day { Day, Kind, Load, LoadId, Route, Stop, StopId }
import ./ids { unused_id }
import ./units { Burn }

// A new load rides all day with no weight, so no leg passes until she has said more about it.
pub fn add_load(edit day: Day, kind: Kind) {
  claim day.loads.last() is some(added)
    and day.loads == old day.loads + [added]
    and added.kind == kind
    and added.weight is none
    and every leg in 0..day.leg_count() { day.counts_on(added, leg) }

  id = LoadId(unused_id(day.loads.map(load => Int(load.id))))
  (first, last) = (day.stops[0].id, day.stops[day.leg_count()].id)
  day.loads.push(Load { id, kind, pickup: first, drop_off: last })
}

pub fn set_burn(edit day: Day, leg: Size, burn: Burn?) {
  ends = (day.stops[leg].id, day.stops[leg + 1].id)
  if burn is some(gallons) { day.burns[ends] = gallons } else { _ = day.burns.swap_remove(ends) }
}

pub fn add_stop(edit day: Day) {
  // The new leg can't pass on a burn that she didn't give it.
  claim day.leg_count() == old day.leg_count() + 1
  claim not day.burns.has((day.stops[day.leg_count() - 1].id, day.stops[day.leg_count()].id))

  id = StopId(unused_id(day.stops.map(stop => Int(stop.id))))
  set_route(edit day, day.stops + [Stop { id }])
}

// A day keeps at least two stops.
pub fn remove_stop(edit day: Day, id: StopId) {
  if Route.of(day.stops.filter(stop => stop.id != id)) is some(rest) { set_route(edit day, rest) }
}

// The pilot flies all of the new route. A load whose stop has gone isn't sent to a neighboring one,
// since only she knows where it should go now.
pub fn set_route(edit day: Day, take route: Route) {
  claim day.stops.size == old route.size and day.reserve == old day.reserve
  claim every at, given in old route {
    is_withdrawn = at == 0 and not given.refuels and given.id != (old day.stops)[0].id
    day.stops.get(at) == Stop { ..given, fuel: if is_withdrawn { none } else { given.fuel } }
  }

  claim every ends, burn in day.burns { (old day.burns).get(ends) == burn }

  // Each figure for the tanks that counts on the new route was counting on the old one.
  claim every at, stop in day.stops {
    if (at == 0 or stop.refuels) and stop.fuel is not none and (old day.stops).has(stop) {
      stop.refuels or stop == (old day.stops)[0]
    }
  }

  // No load is lost, reweighed, restowed or sent to another stop, and each keeps those that remain.
  claim day.loads.size == old day.loads.size
  claim every at, load in day.loads {
    (old day.loads).get(at) is some(before) and is_same_or_unrouted(before, load, day.stops)
  }

  ids = route.map(stop => stop.id)
  kept = day.stops.map(stop => stop.id).filter(id => ids.has(id))

  // A stop keeps its fuel figure out of sight once Refuel is unticked.
  if route[0].id != day.stops[0].id and not route[0].refuels { route[0].fuel = none }
  day.stops = route
  day.burns.retain((ends, _) => kept.has(ends.0) and kept.has(ends.1))
  for edit load in day.loads {
    if load.kind == :pilot { (load.pickup, load.drop_off) = (ids.first(), ids.last()) }
    if load.pickup is some(id) and not ids.has(id) { load.pickup = none }
    if load.drop_off is some(id) and not ids.has(id) { load.drop_off = none }
  }
}

// A day of one blank leg, which starts where this one ends. It has the same pilot and reserve.
// What was left behind waits for her to give it stops, since the new stops reuse the old ones' ids.
pub fn next_day(day: Day) -> Day {
  spec staying = day.loads.filter(load => load.kind == :pilot or load.is_left_behind)
  claim result.loads.size == staying.size
  claim every at, load in result.loads {
    staying.get(at) is some(before)
      and load == Load { ..before, pickup: load.pickup, drop_off: load.drop_off }
      and if load.kind != :pilot { load.pickup is none and load.drop_off is none }
  }

  // She's still at the same strip.
  claim result.stops is [here, ahead]
    and day.stops.last()?.strip_limit == here.strip_limit
    and ahead.strip_limit is none

  last = day.stops[day.leg_count()]
  stops: Route = [
    Stop { id: StopId(1), name: last.name, strip_limit: last.strip_limit },
    Stop { id: StopId(2) },
  ]
  kept = day.loads.filter(load => load.kind == :pilot or load.is_left_behind)
  var next = Day {
    stops,
    loads: kept.map(load => Load { ..load, pickup: none, drop_off: none }),
    reserve: day.reserve,
  }

  set_route(edit next, stops)
  next
}

spec fn is_same_or_unrouted(before: Load, now: Load, stops: [Stop]) -> Bool {
  now == Load { ..before, pickup: now.pickup, drop_off: now.drop_off }
    and if now.kind != :pilot {
      now.pickup == if_among(before.pickup, stops)
        and now.drop_off == if_among(before.drop_off, stops)
    }
}

spec fn if_among(id: StopId?, stops: [Stop]) -> StopId? {
  if any stop in stops { id == stop.id } { id } else { none }
}
