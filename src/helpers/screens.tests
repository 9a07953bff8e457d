// Reading the page, and working its forms.
import test_tabs { BoundingBox, BrowserTab, css }
import server/scenarios { TestClient }

// Returns each row of the table on the screen, with bars between its cells.
pub fn table_rows(tab: BrowserTab) -> List<Text> {
  cells = tab.texts(css("tbody tr:not([aria-hidden]) > *"))
  cells.chunks(tab.count(css("thead th"))).map(row => row.join(" | "))
}

pub fn is_inside(box: BoundingBox, frame: BoundingBox) -> Bool {
  frame.x <= box.x
    and box.x + box.width <= frame.x + frame.width
    and frame.y <= box.y
    and box.y + box.height <= frame.y + frame.height
}

pub fn refusal(tab: BrowserTab) -> Text { tab.texts(css(".form-error")).join("") }

// Each wording of a promise that's shown, with its label.
pub fn wordings(tab: BrowserTab) -> List<Text> { tab.texts(css(".wording")) }

// Opens the form for a remix of entry 1, and fills in all but the change's own fields.
pub fn begin_remix(member: TestClient, id: Str, kind: Str) -> BrowserTab {
  tab = member.open_tab("/challenges/{id}/recipes/1")
  tab.click("Remix this")
  tab.type("Recipe name", "Moss")
  tab.type("Promised effect", "A soft green")
  tab.type("What changes?", kind)
  tab
}

// ## A kiln load's screen

// The tiles that the sheet has weights for.
pub fn weighed(tab: BrowserTab) -> List<Text> { tab.texts(css(".batch .tile-number")) }

pub fn totals(tab: BrowserTab) -> List<Text> { tab.texts(css("#totals tbody tr")) }

// The tiles that the unloading form asks about.
pub fn on_form(tab: BrowserTab) -> List<Text> { tab.texts(css(".mark .tile-number")) }

pub fn choose(tab: BrowserTab, number: Int, outcome: Str = "Got the effect") {
  tab.click(css("#mark-{number} label", text: outcome))
}
