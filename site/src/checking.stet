// Each leg's result for a whole sheet. The page reads its results from here, so these claims are
// about the ones that it shows.
import ./aircraft { Aircraft }
import ./day { Day }
import ./sheet { Sheet }
import ./units { Mass, Pounds }
import ./verdict {
  Checked, Verdict, WeightLimit, check_leg, is_within_limits, verdict_of, weight_limit,
}
import ./weighing { Phase, is_filled_in, weigh }

pub type Checks { pub readonly plane: Aircraft?, pub readonly day: Day, by_leg: List<Checked?> }
  claim @by_leg.size == @day.leg_count()
  claim every leg, checked in @by_leg {
    if @plane is some(plane) {
      checked == check_leg(plane, @day, leg)
        and checked?.weighed == weigh(plane, @day, leg)
        and (checked is not none) == is_filled_in(plane, @day, leg)
    } else {
      checked is none
    }
  }

pub fn Checks.new(sheet: Sheet) -> Checks {
  claim result.plane == Aircraft.from_papers(sheet.papers) and identical(result.day, sheet.day)

  (plane, day) = (Aircraft.from_papers(sheet.papers), sheet.day)
  Checks { by_leg: day.legs().map(leg => check_leg(try plane, day, leg)), plane, day }
}

// Returns none if the leg can't be weighed yet, or has gone with its stop.
pub fn Checks.of_leg(self, leg: Size) -> Checked? {
  claim if @plane is some(plane) and leg < @day.leg_count() {
    result == check_leg(plane, @day, leg)
  } else {
    result is none
  }

  try @by_leg.get(leg)
}

pub fn Checks.verdict(self, leg: Size) -> Verdict {
  claim if @plane is some(plane) and leg < @day.leg_count() {
    (result == :passing)
        == (weigh(plane, @day, leg) is some(weighed) and is_within_limits(plane, weighed))
      and (result == :incomplete) == not is_filled_in(plane, @day, leg)
  } else {
    result == :incomplete
  }

  // She's never shown a pass with something aboard that hasn't been weighed.
  claim every load in @day.loads {
    if @day.counts_on(load, leg) and load.weight is none { result != :passing }
  }

  // Nor before she has said what she wants left in the tanks.
  claim if @day.reserve is none { result == :incomplete }

  // Nor for a takeoff that's heavier than its stop's strip limit.
  claim if result == :passing and @day.stops.get(leg)?.strip_limit is some(limit) {
    @of_leg(leg) is some(checked) and checked.weighed.takeoff.weight <= limit.units
  }

  verdict_of(@of_leg(leg))
}

// It's known even for a leg that can't be weighed yet, so long as the aircraft is complete.
pub fn Checks.weight_limit(self, leg: Size, phase: Phase) -> WeightLimit? {
  weight_limit(try @plane, (try @day.stops.get(leg)).strip_limit, phase)
}

// The strip limits that some takeoff is judged by.
pub fn Checks.strip_limits(self) -> List<Pounds> {
  limits = @day.legs().filter_map(leg => @weight_limit(leg, :takeoff))
  limits.filter(it => it.is_strip_limit).map(it => it.most)
}

pub fn Checks.masses(self) -> List<Mass> {
  @by_leg.filter_map(it => it?.weighed).flat_map(it => [it.takeoff, it.landing])
}
