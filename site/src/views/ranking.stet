// The best split, the shortlist in order, and then the candidates that didn't make it.
import icons { Icon }
import ../desk
import ../rules/cautions/misfits { misfits_that_stay }
import ../rules/findings { tally_of }
import ../rules/hospital { Item }
import ../rules/matching
import ../rules/plans { Plan }
import ../rules/shortlist { Candidate, Priority }
import ../rules/ward_groups { shares_of }
import ../wording
import ./tags { TallyTags }

// A candidate's card goes by its code.
pub type Card = split | candidate(Text)

pub view Ranking(open_card: Card, on.open: Card) {
  <div class="ranking">
    if desk.can_split {
      <SplitCard is_open={open_card is :split} on.open={on.open(:split)}/>
    }
    <div class="top">
      <h2>"Shortlist"</h2>
      <div class="segmented" role="group" aria-label="Rank by">
        for priority in Priority.all {
          <button
            class="small"
            aria-pressed={priority == desk.request.priority}
            on.click={desk.set_priority(priority)}
          >
            {priority.label}
          </button>
        }
      </div>
    </div>
    if desk.candidates.is_empty() {
      <p class="empty">"Nothing in the catalog qualifies. The reasons are below."</p>
    }
    for place, candidate in desk.candidates key candidate.item.code {
      standing = candidate.plan.standing()
      if desk.candidates.get(place - 1)?.plan.standing() != standing {
        <h3 class="eyebrow">{standing.label}</h3>
      }
      <CandidateCard
        place={place + 1}
        candidate={candidate}
        is_open={open_card == :candidate(candidate.item.code)}
        on.open={on.open(:candidate(candidate.item.code))}
      />
    }
    <RuledOut/>
  </div>
}

view SplitCard(is_open: Bool, on.open) {
  <article class="split-card" class.open={is_open}>
    <span class="emblem"><Icon name={icons.split}/></span>
    <div class="facts">
      <button class="name plain" aria-current={if is_open { "true" }} on.click={on.open()}>
        {wording.split_title}
      </button>
      if desk.split is some(plan) { <SplitFacts plan={plan}/> } else { <p>{wording.no_split}</p> }
    </div>
  </article>
}

view SplitFacts(plan: Plan) {
  if desk.candidates.first() is some(first)
      and shortlist.is_ahead(plan, first.plan, desk.request.priority) {
    <p class="better">"Better than any single stand-in"</p>
  }
  for share in shares_of(plan) key share.item.code {
    <p class="share"><b>{share.item.name}</b>" in {share.ward_names.join(", ")}"</p>
    <Differences item={share.item}/>
  }
  <p class="group eyebrow">{plan.standing().label}</p>
  <PlanTags plan={plan}/>
  <SupplyBar plan={plan}/>
}

view CandidateCard(place: Int, candidate: Candidate, is_open: Bool, on.open) {
  <article class="candidate" class.open={is_open}>
    <span class="place">"{place}"</span>
    <div class="facts">
      <button class="name plain" aria-current={if is_open { "true" }} on.click={on.open()}>
        {candidate.item.name}
      </button>
      <Differences item={candidate.item}/>
      <PlanTags plan={candidate.plan}/>
      <SupplyBar plan={candidate.plan}/>
    </div>
  </article>
}

view PlanTags(plan: Plan) {
  misfits = misfits_that_stay(desk.hospital, desk.missing, plan)

  <TallyTags tally={tally_of(plan)} misfit_count={misfits.size}/>
}

view Differences(item: Item) {
  differences = matching.differences(desk.missing, item, desk.properties)

  <p class="differences muted">
    if differences.is_empty() {
      "Same on every property"
    } else {
      {wording.values(item, differences)}
    }
  </p>
}

// All the bars share one scale, and have a tick at the number of days that the order is for.
view SupplyBar(plan: Plan) {
  wanted = desk.request.cover_days
  longest = desk.candidates.filter_map(other => other.plan.days_of_supply()).max() else 0
  scale = max(wanted, max(longest, desk.split?.days_of_supply() else 0))
  days = plan.days_of_supply() else scale

  <div class="supply" class.short={days < wanted}>
    <p>
      <b>{wording.supply(plan)}</b>
      if plan.days_of_supply() is none {
        " supply, as it's reusable"
      } else if not plan.is_split() {
        " of supply"
      }
      {wording.limit(desk.hospital, plan)}
    </p>
    <div class="track" aria-hidden="true">
      <div class="bar" style.width="{days * 100 / scale}%"></div>
      <div class="tick" style.left="{wanted * 100 / scale}%"><span>"{wanted}"</span></div>
    </div>
  </div>
}

view RuledOut() {
  live refused = matching.candidates(desk.hospital, desk.missing).filter_map(item => {
    (item, try matching.objection_to(item, desk.missing, desk.request.required))
  })

  if @refused.is_empty() { return }
  <h3 class="eyebrow">"Ruled out"</h3>
  <ul class="ruled-out">
    for (item, objection) in @refused key item.code {
      <li>
        <span>{item.name}</span>
        <small class="danger">
          match objection {
            :differs(properties) => "{wording.values(item, properties)}"
            :out_of_stock => "None to be had"
          }
        </small>
      </li>
    }
  </ul>
}
