// What the page tests share: a small garage whose answers can be worked out by hand.
import json
import test_tabs { BrowserTab, css, open_tab }
import ./rules/model { rack_of_pairs, workout_of }
import ./rules/weight { Amount, lb }
import ./rules/workout { LiftSet }

// Opens the page with a 45 lb bar, no collars, a pair each of 45, 35, 25 and 10 lb plates, and a
// work set at each of these weights.
pub fn open_garage(targets: [Amount]) -> BrowserTab {
  workout = workout_of(
    rack_of_pairs([lb(45), lb(35), lb(25), lb(10)]),
    targets.map(pounds => LiftSet { id: 0, target: lb(pounds) }),
  )

  tab = open_tab("/")
  tab.store(:unsent, "workout", json.encode(workout))
  tab.reload()
  tab
}

pub fn totals(tab: BrowserTab) -> List<Text> { tab.texts(css(".set .total strong")) }

// Reads the plates that are drawn for each set, and checks that both ends have the same.
pub fn stacks(tab: BrowserTab) -> List<Text> {
  List.filled_by(tab.count(css(".set")), at => {
    left = tab.texts(css("#set-{at + 1} .end-left .plate"))
    expect left == tab.texts(css("#set-{at + 1} .end-right .plate"))
    left.join(", ")
  })
}
