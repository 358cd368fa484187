// A day's stops and loads, and which legs each load rides. Leg 0 is from stop 0 to stop 1.
import fields
import json { Json }
import ./papers { CompartmentId }
import ./units { Gallons, Pounds }

pub type StopId = distinct Int
pub type LoadId = distinct Int

// `fuel` is what's in the tanks at takeoff. It counts at the first stop and wherever she refuels.
pub data Stop {
  key id: StopId,
  name: Text = "",
  refuels: Bool = false,
  fuel: Gallons? = none,
  // The most that she'll take off with from here.
  strip_limit: Pounds? = none,
}

pub type Route = List<Stop>
  where it.size >= 2 and every later in 0..it.size {
    every earlier in 0..later { it[earlier].id != it[later].id }
  }

pub type Kind = pilot | passenger | freight

pub data Load {
  key id: LoadId,
  kind: Kind,
  name: Text = "",
  weight: Pounds? = none,
  compartment: CompartmentId? = none,
  pickup: StopId? = none,
  drop_off: StopId? = none,
  // It's never picked up, but keeps its stops in case she changes her mind.
  is_left_behind: Bool = false,
}

pub Load is fields.Fields

pub data Day {
  stops: Route,
  loads: List<Load> = [],
  // A burn belongs to a pair of stops, so a change of route can't leave it on some other leg.
  burns: Map<(StopId, StopId), Gallons> = Map(),
  reserve: Gallons? = none,
}

pub Day is Json {
  version = 2
  fn upgrade(take old: DayV1) -> Day {
    Day { stops: old.stops, loads: old.loads, burns: old.burns, reserve: old.reserve }
  }
}

// A day as it was saved before its reserve could be missing.
data DayV1 {
  stops: Route,
  loads: List<Load> = [],
  burns: Map<(StopId, StopId), Gallons> = Map(),
  reserve: Gallons = 0,
}

pub DayV1 is Json

pub fn Day.leg_count(self) -> Size {
  claim result + 1 == @stops.size

  @stops.size - 1
}

pub fn Day.legs(self) -> List<Size> {
  claim result.size == @leg_count() and every at, leg in result { leg == at }

  List.filled_by(@leg_count(), leg => leg)
}

pub fn Day.position(self, stop: StopId?) -> Size? { @stops.find_where(it => stop == it.id) }

// The positions of the stops where a load gets on and off.
pub data Ride { from: Size, to: Size } where from < to

// Returns none if the pickup or the drop-off is missing, or they're in the wrong order.
pub fn Day.ride(self, load: Load) -> Ride? {
  claim (result is not none) == any leg in 0..@leg_count() { @is_between_stops(load, leg) }

  (from, to) = (try @position(load.pickup), try @position(load.drop_off))
  if from < to { Ride { from, to } } else { none }
}

pub fn Day.carries(self, load: Load, leg: Size) -> Bool {
  claim result == @counts_on(load, leg)

  not load.is_left_behind and @ride(load) is some(ride) and ride.from <= leg < ride.to
}

pub fn Day.aboard(self, leg: Size) -> List<Load> {
  claim result == @loads.filter(load => @counts_on(load, leg))

  @loads.filter(load => @carries(load, leg))
}

pub fn Day.left_behind(self) -> List<Load> { @loads.filter(load => load.is_left_behind) }

pub spec fn Day.counts_on(self, load: Load, leg: Int) -> Bool {
  not load.is_left_behind and @is_between_stops(load, leg)
}

// The load's pickup has been reached by the start of the leg, and its drop-off is still to come.
spec fn Day.is_between_stops(self, load: Load, leg: Int) -> Bool {
  (any at in 0..@stops.size { at <= leg and load.pickup == @stops[at].id })
    and (any at in 0..@stops.size { at > leg and load.drop_off == @stops[at].id })
}
