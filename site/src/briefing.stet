// A tab for each leg, and a close look at the one that's chosen.
import icons { Icon }
import widgets/tabs
import ./cabin { Cabin }
import ./charts { LegChart }
import ./findings
import ./left_behind { LeftBehind }
import ./marks { VerdictMark }
import ./state
import ./suggestion_list { SuggestionList }
import ./weighing { Phase }
import ./words

pub view Briefing(on.finish_aircraft) {
  <section class="panel briefing" aria-label="Legs">
    <tabs.Tabs
      id="legs"
      class="leg-tabs"
      aria-label="Legs"
      items={state.today.legs()}
      selected={state.chosen_leg}
      on.select={state.choose_leg(value)}
    >
      view label(leg) {
        <span class="leg-number">"Leg {leg + 1} "</span>
        <VerdictMark verdict={state.checks.verdict(leg)}/>
        <span class="leg-name">" {words.leg_name(state.today, leg)}"</span>
      }
    </tabs.Tabs>
    <LeftBehind/>
    <tabs.Panel id="legs" class="leg-panel">
      <Report leg={state.chosen_leg}/>
      if state.plane is none {
        <button class="primary" on.click={on.finish_aircraft()}>"Finish the aircraft"</button>
      } else {
        <LegChart leg={state.chosen_leg} preview={suggestion_list.preview}/>
        <Cabin leg={state.chosen_leg}/>
      }
    </tabs.Panel>
  </section>
}

view Report(leg: Size) {
  outcome = state.checks.verdict(leg)

  <div class="report" id="report" tabindex="-1">
    <div class="findings" data-verdict={outcome} role="status">
      <h2>
        match outcome {
          :passing => "Leg {leg + 1} is within limits"
          :failing => "Leg {leg + 1} is out of limits"
          :incomplete => "Leg {leg + 1} can't be checked yet"
        }
      </h2>
      if findings.draining(state.today, leg) is some(order) { <p class="draining">{order}</p> }
      for at, finding in findings.of_leg(state.current, leg) key at { <p>{finding}</p> }
      if outcome == :passing { <p>"Both its takeoff and its landing pass."</p> }
    </div>
    if outcome == :failing { <SuggestionList/> }
    if outcome == :passing { <Margins leg={leg}/> }
    <p class="more-below" aria-hidden="true">
      "Scroll for more" <Icon name={icons.chevrons_down}/>
    </p>
  </div>
}

view Margins(leg: Size) {
  plane = state.plane else return
  weighed = state.checks.of_leg(leg)?.weighed else return

  <dl class="margins">
    for phase in Phase.all {
      limit = state.checks.weight_limit(leg, phase) else continue
      <dt>"Under the {phase.name} limit by"</dt>
      <dd>{words.pounds(limit.most.units - weighed.mass(phase).weight)}</dd>
    }
    if weighed.balance_margin(plane) is some(margin) {
      <dt>"Inside the balance limits by"</dt>
      <dd>{words.inches(margin)}</dd>
    }
    <dt>"Fuel at landing"</dt>
    <dd>{words.gallons(weighed.fuel.landing().units)}</dd>
  </dl>
}

// Paper has no tabs, so it gets a line for every leg.
pub view PrintedBriefing() {
  <div class="print-only"><LeftBehind/></div>
  <ul class="print-only">
    for leg in state.today.legs() {
      <li>
        <strong>
          "Leg {leg + 1}, {words.leg_name(state.today, leg)}: {state.checks.verdict(leg).label}."
        </strong>
        if state.checks.of_leg(leg) is some(checked) {
          for phase in Phase.all {
            " {phase.label} {words.weight_and_balance(checked.weighed.mass(phase))}."
          }
        }
        for at, finding in findings.of_leg(state.current, leg) key at { " {finding}" }
        if findings.draining(state.today, leg) is some(order) { <strong>" {order}"</strong> }
      </li>
    }
  </ul>
}
