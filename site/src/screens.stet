// The screen is in the query string and not the path, so the page works on any static host.
import router
import ./desk

pub table Screen | label: Str {
  finder         | "Finder"
  comparison     | "Comparison"
  records        | "Fit records"
  catalog        | "Catalog"
}

pub live current = Screen.from_name(router.query("view") else "") else Screen.finder

pub fn address_of(screen: Screen) -> Href { "?item={desk.missing.code}&view={screen.name}" }

task start_at_the_top {
  restart on @current

  if router.arrival == :pushed { Window.scroll_to("top") }
}
