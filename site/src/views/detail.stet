// All that would follow from choosing one stand-in.
import ../rules/plans { Plan }
import ./chain { Chain }

pub view Detail(plan: Plan) {
  <article class="detail card" aria-labelledby="detail-title">
    <div>
      <p class="eyebrow">"What changes on the wards with"</p>
      <h2 id="detail-title" tabindex="-1">
        "{plan.item.name} " <span class="code">{plan.item.code}</span>
      </h2>
    </div>
    <div class="chains">
      for setup in plan.setups() key setup.ward_names[0] { <Chain item={plan.item} setup={setup}/> }
    </div>
  </article>
}
