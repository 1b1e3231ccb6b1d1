// The main screen, where a buyer says what's missing and sees what could stand in for it.
import ../desk
import ./needs { Needs }
import ./picker { Picker }
import ./ranking { Ranking }

pub view Finder() {
  <div class="finder">
    <Picker/>
    if desk.wards.is_empty() {
      <p class="empty">"No ward uses {desk.missing.name}, so it needs no stand-in."</p>
    } else {
      <Needs key={desk.missing.code}/>
      <div class="results"><Ranking/></div>
    }
  </div>
}
