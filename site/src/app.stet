// A finder of stand-ins for a hospital supply that has run out.
import icons { Icon }
import site
import widgets/toasts { ToastList }
import widgets/tooltips { Tooltips }
import ./data/sample
import ./views/finder { Finder }
import ./views/fit_dialog { FitDialog }

const config = site.Config { base: "./" }

view Page() {
  <div class="shell">
    <header>
      <span class="brand">
        <Icon name={icons.arrow_left_right}/>"Substitutes for the Storeroom"
      </span>
      <small class="muted wide-only end">"{sample.name} and its catalog are made up"</small>
    </header>
    <main class="flow"><Finder/></main>
    <FitDialog/>
    <ToastList/>
    <Tooltips/>
  </div>
}
