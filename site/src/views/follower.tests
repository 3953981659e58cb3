import test_tabs { BrowserTab, css }

// Someone who does just what the screen says. `bar` is what he has on each end, `at` tells one
// screen from another, and `has_loaded` is whether he has followed this one yet.
pub data Follower { tab: BrowserTab, bar: List<Text> = [], at: Int = 0, has_loaded: Bool = false }

pub fn Follower.load_bar(edit self) {
  drawn = @tab.texts(css(".stage .end-right .plate"))
  if @has_loaded and @bar == drawn { return }

  if @tab.texts(css(".stage .instructions")) == ["Take off any plates"] { @bar.clear() }
  for at, verb in @tab.texts(css(".stage .handful b")) {
    plates = @tab.texts(css(".stage .handful:nth-child({at + 1}) .plate-tag"))
    match verb {
      "Off" => for plate in plates { expect @bar.pop() == plate }
      "On" => @bar += plates
      "From the inside out" => @bar = plates
      else => panic("he doesn't know what {verb} means")
    }
  }

  expect @bar == drawn
  @has_loaded = true
}

pub fn Follower.arrive_at(edit self, at: Int) {
  if at != @at { (@at, @has_loaded) = (at, false) }
}
