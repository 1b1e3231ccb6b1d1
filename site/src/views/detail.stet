// All that would follow from choosing one stand-in, or the split.
import ../desk
import ../rules/cautions/cautions { cautions_for }
import ../rules/plans { Plan }
import ../rules/shortlist { Candidate }
import ../rules/ward_groups { setups_of }
import ../screens
import ../wording
import ./chain { Chain }
import ./order_table { OrderTable }
import ./ward_choices { WardChoices }

pub view Detail(candidate: Candidate) {
  // Someone who starts the draft from here expects to find this candidate in it.
  fn include() {
    code = candidate.item.code
    if not desk.compared_codes.has(code) { desk.set_compared(code, true) }
  }

  <article class="detail card" aria-labelledby="detail-title">
    <div class="top">
      <div>
        <p class="eyebrow">"What changes on the wards with"</p>
        <h2 id="detail-title" tabindex="-1">
          "{candidate.item.name} " <span class="code">{candidate.item.code}</span>
        </h2>
      </div>
      <DraftLink on.follow={include()}/>
    </div>
    <Effects plan={candidate.plan}/>
  </article>
}

pub view SplitDetail() {
  <article class="detail card" aria-labelledby="detail-title">
    <div class="top">
      <div>
        <p class="eyebrow">"What changes on the wards with two stand-ins"</p>
        <h2 id="detail-title" tabindex="-1">{wording.split_title}</h2>
      </div>
      if desk.split is not none { <DraftLink on.follow={desk.set_split_compared(true)}/> }
    </div>
    <WardChoices/>
    if desk.split is some(plan) {
      <Effects plan={plan}/>
    } else {
      <p class="empty">{wording.no_split}</p>
    }
  </article>
}

view DraftLink(on.follow) {
  <a class="button primary" href={screens.address_of(:comparison)} on.click={on.follow()}>
    "Draft the comparison"
  </a>
}

view Effects(plan: Plan) {
  <div class="chains">
    for setup in setups_of(plan) key setup.ward_names[0] {
      <Chain setup={setup} names_stand_in={plan.is_split()}/>
    }
  </div>
  <div class="order-title">
    <h3>"Order for {wording.days(desk.request.cover_days)}, in whole packs"</h3>
    <b class="total">{wording.money(plan.cost())}</b>
  </div>
  for i, caution in cautions_for(desk.hospital, desk.request, plan) key i {
    <p class="alert warning">{wording.caution(caution, desk.missing)}</p>
  }
  <OrderTable order={plan.order} missing={desk.missing}/>
  if plan.standing() != :confirmed {
    <p class="muted">
      "This order may grow, and the supply may shrink, once every fit is settled."
    </p>
  }
}
