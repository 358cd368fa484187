// A sketch of a bush plane, with a disc for the weight in each compartment. It isn't to scale, and
// is the same shape whatever she flies.
import ./aircraft { Station }
import ./day { Load }
import ./marks { hue_of }
import ./plot { Axis }
import ./verdict { Checked, weight_in }

pub view SideView(stations: [Station], aboard: [Load], checked: Checked?) {
  breaches = checked?.breaches else []
  cabin = Axis.around(stations.map(station => F64(station.arm)), 152.0, 322.0)

  <svg
    class="side-view"
    viewBox="0 0 520 156"
    preserveAspectRatio="xMidYMid slice"
    aria-hidden="true"
  >
    <Mountains/>
    <g
      class="airplane"
      class.tail-heavy={breaches.any(breach => breach is :balance(_, :aft))}
      class.nose-heavy={breaches.any(breach => breach is :balance(_, :forward))}
    >
      <Airframe/>
      for station in stations key station.id {
        <circle
          class="disc"
          data-hue={hue_of(station.id)}
          cx={cabin.pixel(F64(station.arm))}
          cy="84"
          r={radius(weight_in(station.id, aboard))}
        />
      }
    </g>
  </svg>
}

// A disc's area follows its weight, until it would cover its neighbors.
fn radius(weight: Int) -> F64 { (F64(weight).sqrt() / 4.0).clamp(2.0, 20.0).round() }

view Mountains() {
  <path
    class="far-range"
    d="M0 118 44 78l26 22 22-12 50 42 70-26 64 22 60-30 36 18 46-20 44-36 58 54v44H0Z"
  />
  <path class="snowcap" d="m44 78 17 14-11-2-6 7-6-7-10 3Zm418-20 22 20-13-4-8 10-7-11-16 3Z"/>
  <path class="near-range" d="M0 140q60-18 130-2t150 0 130-4 110 2v20H0Z"/>
}

view Airframe() {
  <path class="strut" d="m170 104-12 24 34-22M414 84l8 12"/>
  <circle class="tire" cx="158" cy="129" r="9"/>
  <circle class="tire tail-wheel" cx="423" cy="98" r="3"/>
  <path class="paint" d="M352 66q30-6 42-40 4-9 16-8l10 2q6 2 7 10l5 48Z"/>
  <path
    class="hull"
    d="M98 74q4-6 14-7l34-3 22-22h72q30 10 60 14l130 14q4 8-4 12l-160 24q-10 2-22 2h-98q-30-2-44-12-6-8-4-22Z"
  />
  <path class="paint" d="m98 80 332-7v4L99 88Z"/>
  <path class="window" d="m154 65 17-17h15v17Zm38-17h30v17h-30Zm36 0h10l32 11v6h-42Z"/>
  <path class="paint" d="M160 42q2-11 26-11 36 1 76 13-50 3-102-2ZM380 68q24-7 62 1-34 4-62-1Z"/>
  <ellipse class="propeller" cx="93" cy="82" rx="3" ry="36"/>
  <path class="paint" d="M98 74q-12 2-17 8 5 6 17 8Z"/>
}
