// A finder of stand-ins for a hospital supply that has run out.
import icons { Icon }
import site
import widgets/dialog { ConfirmDialog }
import widgets/toasts { ToastList }
import widgets/tooltips { Tooltips }
import ./data/sample
import ./desk
import ./screens { Screen }
import ./views/catalog { Catalog }
import ./views/comparison { Comparison }
import ./views/finder { Finder }
import ./views/fit_dialog { FitDialog }
import ./views/needs { Refusals }
import ./views/records { Records }

const config = site.Config { base: "./" }

view Page() {
  <div id="top" class="shell">
    <header>
      <span class="brand">
        <Icon name={icons.arrow_left_right}/>"Substitutes for the Storeroom"
      </span>
      <Navigation/>
      <small class="muted wide-only end">{sample.name}</small>
    </header>
    <main class="flow">
      <StorageWarnings/>
      match screens.current {
        :finder => <Finder/>
        :comparison => <Comparison/>
        :records => <Records/>
        :catalog => <Catalog/>
      }
      <small class="muted">
        "{sample.name} and its catalog are made up. This isn't clinical advice."
      </small>
    </main>
    <FitDialog/>
    <ConfirmDialog/>
    <Refusals/>
    <ToastList/>
    <Tooltips/>
  </div>
}

view Navigation() {
  <nav>
    for screen in Screen.all {
      <a href={screens.address_of(screen)} aria-current={if screen == screens.current { "page" }}>
        match screen {
          :finder => <Icon name={icons.search}/>
          :comparison => <Icon name={icons.clipboard_check}/>
          :records => <Icon name={icons.puzzle}/>
          :catalog => <Icon name={icons.boxes}/>
        }
        {screen.label}
      </a>
    }
  </nav>
}

view StorageWarnings() {
  if desk.is_unreadable {
    <p class="alert danger" role="alert">
      "What this browser saved can't be read, so your bench checks, shelf counts, notes and "
      "choices may be missing. Enter them again before you rely on this page."
    </p>
  }
  if desk.is_unsaved {
    <p class="alert danger" role="alert">
      "What you've entered couldn't be saved, and will be lost if you close or reload this tab."
    </p>
  }
}
