// All that would follow from choosing one stand-in.
import ../desk
import ../rules/plans { Plan }
import ../wording
import ./chain { Chain }
import ./order_table { OrderTable }

pub view Detail(plan: Plan) {
  <article class="detail card" aria-labelledby="detail-title">
    <div>
      <p class="eyebrow">"What changes on the wards with"</p>
      <h2 id="detail-title" tabindex="-1">
        "{plan.item.name} " <span class="code">{plan.item.code}</span>
      </h2>
    </div>
    <div class="chains">
      for setup in plan.setups() key setup.ward_names[0] { <Chain item={plan.item} setup={setup}/> }
    </div>
    <div class="order-title">
      <h3>"Order for {wording.days(desk.request.cover_days)}, in whole packs"</h3>
      <b class="total">{wording.money(plan.cost())}</b>
    </div>
    for caution in wording.cautions(desk.hospital, desk.missing, plan) {
      <p class="alert warning">{caution}</p>
    }
    <OrderTable order={plan.order}/>
    if plan.standing() != :confirmed {
      <p class="muted">
        "This order may grow, and the supply may shrink, once every fit is settled."
      </p>
    }
  </article>
}
