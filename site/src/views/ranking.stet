// The shortlist in order, and then the candidates that didn't make it.
import ../desk
import ../rules/matching
import ../rules/plans { Plan }
import ../rules/shortlist { Priority }
import ../wording
import ./tags { TallyTags }

pub view Ranking(open_code: Str, on.open: Text) {
  <div class="ranking">
    <div class="top">
      <h2>"Shortlist"</h2>
      <div class="segmented" role="group" aria-label="Rank by">
        for priority in Priority.all {
          <button
            class="small"
            aria-pressed={priority == desk.request.priority}
            on.click={desk.set_priority(priority)}
          >
            {priority.label}
          </button>
        }
      </div>
    </div>
    if desk.plans.is_empty() {
      <p class="empty">"Nothing in the catalog qualifies. The reasons are below."</p>
    }
    for place, plan in desk.plans key plan.item.code {
      if desk.plans.get(place - 1)?.standing() != plan.standing() {
        <h3 class="eyebrow">{plan.standing().label}</h3>
      }
      <Candidate
        place={place + 1}
        plan={plan}
        is_open={plan.item.code == open_code}
        on.open={on.open(plan.item.code)}
      />
    }
    <RuledOut/>
  </div>
}

view Candidate(place: Int, plan: Plan, is_open: Bool, on.open) {
  differences = matching.differences(desk.missing, plan.item, desk.properties)

  <article class="candidate" class.open={is_open}>
    <span class="place">"{place}"</span>
    <div class="facts">
      <button class="name plain" aria-current={if is_open { "true" }} on.click={on.open()}>
        {plan.item.name}
      </button>
      <p class="differences muted">
        if differences.is_empty() {
          "Same on every property"
        } else {
          {wording.values(plan.item, differences)}
        }
      </p>
      <TallyTags tally={plan.tally()} clash_count={plan.clashes.size}/>
      <SupplyBar plan={plan}/>
    </div>
  </article>
}

// All the bars share one scale, and have a tick at the number of days that the order is for.
view SupplyBar(plan: Plan) {
  wanted = desk.request.cover_days
  scale = max(wanted, desk.plans.filter_map(other => other.days_of_supply()).max() else 0)
  days = plan.days_of_supply() else scale

  <div class="supply" class.short={days < wanted}>
    <p>
      <b>{wording.supply(plan)}</b>
      if plan.days_of_supply() is none { " supply, as it's reusable" } else { " of supply" }
      {wording.limit(plan)}
    </p>
    <div class="track" aria-hidden="true">
      <div class="bar" style.width="{days * 100 / scale}%"></div>
      <div class="tick" style.left="{wanted * 100 / scale}%"><span>"{wanted}"</span></div>
    </div>
  </div>
}

view RuledOut() {
  live refused = matching.candidates(desk.hospital, desk.missing).filter_map(item => {
    (item, try matching.objection_to(item, desk.missing, desk.request.required))
  })

  if @refused.is_empty() { return }
  <h3 class="eyebrow">"Ruled out"</h3>
  <ul class="ruled-out">
    for (item, objection) in @refused key item.code {
      <li>
        <span>{item.name}</span>
        <small class="danger">
          match objection {
            :differs(properties) => "{wording.values(item, properties)}"
            :out_of_stock => "None to be had"
          }
        </small>
      </li>
    }
  </ul>
}
