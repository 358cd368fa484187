// Compares the rules with a plain model, which flies random days in the Jackalope stop by stop,
// putting loads on and taking them off. It has its own copy of the aircraft's figures.
import random
import ./day { Day, Load, LoadId }
import ./helpers { jackalope }
import ./moves
import ./papers { CompartmentId }
import ./sample
import ./units { Gallons, Pounds }
import ./verdict

// By compartment id, from 1.
const arms = [37, 54, 72, 100, 130]
const seats = [2, 0, 2, 2, 0]
const max_pounds = [99_999, 250, 400, 400, 180]
const burns = [7, 9, 14, 16]

fn random_day(seed: u64) -> Day {
  var rng = random.new(seed)
  var run = sample.mail_run()
  run.stops[0].fuel = Gallons(50 + rng.below(33))
  run.loads.truncate(1)
  for id in 2..6 + rng.below(7) {
    from = rng.below(4)
    run.loads.push(Load {
      id: LoadId(id),
      kind: if rng.below(6) == 0 { :passenger } else { :freight },
      weight: Pounds(20 + rng.below(200)),
      compartment: CompartmentId(1 + rng.below(5)),
      pickup: run.stops[from].id,
      drop_off: run.stops[from + 1 + rng.below(4 - from)].id,
    })
  }

  run
}

fn pounds(load: Load) -> Int { (load.weight else panic("every load is weighed")).units / 10 }
fn place(load: Load) -> Int { Int(load.compartment else panic("every load is stowed")) - 1 }

fn is_legal(cabin: [Load], gallons: Int) -> Bool {
  weight = F64(2050 + 6 * gallons + cabin.sum(pounds))
  moment = F64(2050 * 39 + 6 * gallons * 30 + cabin.sum(load => pounds(load) * arms[place(load)]))
  forward =
    35.0 + 3.0 * (weight - 2400.0).clamp(0.0, 800.0) / 800.0 + max(weight - 3200.0, 0.0) / 100.0
  for at in 0..5 {
    here = cabin.filter(load => place(load) == at)
    if here.sum(pounds) > max_pounds[at] { return false }
    if here.count(load => load.kind != :freight) > seats[at] { return false }
  }

  weight <= 3600.0 and forward <= moment / weight <= 49.0 and 12 <= gallons <= 80
}

fn fly(run: Day) -> List<Bool> {
  var cabin = List<Load>(), passed = List<Bool>()
  var gallons = (run.stops[0].fuel else panic("the tanks are filled")).units / 10
  for at, burn in burns {
    cabin.retain(load => load.drop_off != run.stops[at].id)
    cabin += run.loads.filter(load => load.pickup == run.stops[at].id)
    left = gallons - burn
    can_land = 2050 + 6 * left + cabin.sum(pounds) <= 3500
    passed.push(is_legal(cabin, gallons) and is_legal(cabin, left) and can_land)
    gallons = left
  }

  passed
}

test "the rules and the model agree on which legs pass, and no move breaks one" {
  var passed = 0, failed = 0, offered = 0
  for seed in 0..300 {
    run = random_day(u64(seed))
    before = fly(run)
    expect run.legs().map(leg => verdict.passes(jackalope(), run, leg)) == before
    passed += before.count(it => it)
    for leg in run.legs().filter(leg => not before[leg]) {
      failed += 1
      for move in moves.mending(jackalope(), run, leg) {
        now = fly(moves.after(run, move))
        expect now[leg] and run.legs().all(other => now[other] or not before[other])
        offered += 1
      }
    }
  }

  // The days are varied enough for the comparison to mean something.
  expect passed > 200 and failed > 200 and offered > 200
}
