// The page's screens, which are shown as tabs.
pub table Section | label: Str {
  season          | "Season"
  film            | "Film"
  festivals       | "Festivals"
  dates           | "Dates"
  entries         | "Entries"
}

pub var current = Section.season

pub fn show(section: Section) {
  @current = section
  Window.scroll_to("top")
}
