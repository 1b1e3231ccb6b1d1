// The main screen, where a buyer says what's missing and sees what could stand in for it.
import ../desk
import ./detail { Detail }
import ./needs { Needs }
import ./picker { Picker }
import ./ranking { Ranking }

const side_by_side = "(min-width: 68rem)"  // This matches finder.css.

pub view Finder() {
  <div class="finder">
    <Picker/>
    if desk.wards.is_empty() {
      <p class="empty">"No ward uses {desk.missing.name}, so it needs no stand-in."</p>
    } else {
      <Needs key={desk.missing.code}/>
      <Results key={desk.missing.code}/>
    }
  </div>
}

view Results() {
  var open_code: Text = desk.plans.first()?.item.code else ""

  live open_plan =
    desk.plans.first_where(plan => plan.item.code == @open_code) else desk.plans.first()

  fn open(code: Str) {
    @open_code = code
    if Window.matches_media(side_by_side) { return Window.scroll_into_view("detail-title") }
    Window.focus("detail-title")
    Window.scroll_to("detail-title")
  }

  <div class="results">
    <Ranking open_code={@open_plan?.item.code else ""} on.open={open(value)}/>
    if @open_plan is some(plan) { <Detail plan={plan}/> }
  </div>
}
