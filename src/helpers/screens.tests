// Reading back a plan from the planner or from a saved walk's page.
import test_tabs { BrowserTab, css }

pub const still_best = "These stops are still the best there are."

pub fn stops_shown(tab: BrowserTab) -> List<Text> { tab.texts(css(".itinerary li .place a")) }

// Returns the plan's stops and its worst night.
pub fn plan_shown(tab: BrowserTab) -> Text {
  worst = tab.texts(css(".stats .toned")).first() else return "no plan"
  "{stops_shown(tab).join(" ")}, {worst}"
}

pub fn plan_at(tab: BrowserTab, address: Str) -> Text {
  tab.visit(address)
  plan_shown(tab)
}

pub fn days_shown(tab: BrowserTab) -> List<Text> {
  parts = tab.texts(css(".itinerary li .day, .itinerary li .place a, .itinerary li .length"))
  List.filled_by(parts.size / 3, i => parts[3 * i..3 * i + 3].join(": "))
}
