// The main screen, where a buyer says what's missing and sees what could stand in for it.
import ../desk
import ./detail { Detail, SplitDetail }
import ./needs { Needs }
import ./picker { Picker }
import ./ranking { Card, Ranking }

const side_by_side = "(min-width: 68rem)"  // This matches finder.css.

pub view Finder() {
  <div class="finder">
    <Picker/>
    if desk.wards.is_empty() {
      <p class="empty">"No ward uses {desk.missing.name}, so it needs no stand-in."</p>
    } else {
      <Needs key={desk.missing.code}/>
      <Results key={desk.missing.code}/>
    }
  </div>
}

view Results() {
  var chosen = Card.candidate(desk.candidates.first()?.item.code else "")

  live is_split_open = @chosen is :split and desk.can_split
  live open_candidate = desk.candidates.first_where(it => @chosen == :candidate(it.item.code))
    else desk.candidates.first()
  live open_card: Card = if @is_split_open {
    :split
  } else {
    :candidate(@open_candidate?.item.code else "")
  }

  fn open(card: Card) {
    @chosen = card
    if Window.matches_media(side_by_side) { return Window.scroll_into_view("detail-title") }
    Window.focus("detail-title")
    Window.scroll_to("detail-title")
  }

  <div class="results">
    <Ranking open_card={@open_card} on.open={open(value)}/>
    if @is_split_open {
      <SplitDetail/>
    } else if @open_candidate is some(candidate) {
      <Detail candidate={candidate}/>
    }
  </div>
}
