// Finding a screen, using it and reading it back.
import test_tabs { BrowserTab, css }

// The addresses of a program's packing list, and of a tour that hasn't been saved.
pub fn list_of(program_id: Str) -> Text { "/programs/{program_id}?show=packing" }
pub fn tour_of(program_ids: List<Text>) -> Text { "/tour?concerts={program_ids.join(",")}" }

// Each item and its totals, as in "Chairs 12 4 8 Stands 7 7 0".
pub fn totals_in(tab: BrowserTab) -> Text {
  tab.texts(css(".item, .need, .from-hall, .to-pack")).join(" ")
}

pub fn spreadsheet_of(tab: BrowserTab) -> List<Text> {
  tab.click("Spreadsheet")
  file = tab.downloads().last() else panic("nothing was downloaded")
  file.text().replace("\u{feff}", "").lines().map(line => Text(line))
}

// Types a name in a picker, and takes its first offer.
pub fn pick(tab: BrowserTab, picker: Str, typed: Str) {
  tab.type(picker, typed)
  tab.press("enter")
}
