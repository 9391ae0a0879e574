import test_tabs { BrowserTab, css, open_blank_tab, open_tab, wait }

with test_tabs

test "each line ends in its code, and says whose it is" {
  tab = open_tab("/?first=Jaeger&second=Yeager&method=sound_rules")
  expect tab.texts(css(".terminus .name")) == ["JGR", "JJR", "YGR", "YJR", "AGR", "AJR"]
  expect tab.texts(css(".terminus .owner"))
    == ["first", "first", "shared", "shared", "second", "second"]
}

test "rewinding takes up the track that hasn't been traveled" {
  tab = open_tab("/")
  tab.click("Go to where they part")
  expect tab.texts(css(".stop.both text")) == ["L"]
  expect tab.texts(css(".stop.side-first text")) == ["2"]
  expect tab.texts(css(".stop.side-second text")) == ["3"]
  expect tab.texts(css(".stop.head text")) == ["2", "3"]
  expect tab.texts(css(".traveled.side-first .letters")).sorted() == ["G", "L"]
  expect tab.texts(css(".traveled.side-second .letters")).sorted() == ["L", "T"]
  expect tab.count(css(".terminus")) == 0
}

test "a track runs from one station to the next" {
  tab = open_tab("/?first=Mat&second=Man&method=sound_rules")
  expect tab.attribute(css(".stop.side-second circle"), "cx") == "191"
  expect tab.attribute(css(".stop.side-second circle"), "cy") == "76"

  // This is the second name's track from M, which is halfway between the two rows.
  expect tab.count(css(`.side-second .rail[d^="M103 53 "][d$=" 76 H191"]`)) == 1
  expect tab.count(css(`.terminus.side-second path[d^="M191 76 "]`)) == 1
}

test "codes that won't fit on the map are still listed" {
  tab = open_tab("/?first={"Cha".repeat(6)}&method=sound_rules")
  expect tab.has_text(css(".railway"), "won't fit on a map")
  tab.click("Show 44 more codes")
  expect tab.count(css(".note.side-first .code")) == 64
}

test "a line ends in its code as soon as its own name has been read" {
  tab = open_tab("/?first=Mill&second=Mills&method=sound_rules")
  tab.click("Step 3")
  expect tab.texts(css(".terminus .name")) == ["ML"]
}

fn on_a_phone(address: Str) -> BrowserTab { on_a_screen(360, 740, address) }

fn on_a_screen(width: Int, height: Int, address: Str) -> BrowserTab {
  tab = open_blank_tab()
  tab.resize(width, height)
  tab.visit(address)
  wait(1s)
  tab
}

// The smallest labels are 14 units high, and are scaled like the stations, which are 28 across.
fn label_pixels(tab: BrowserTab) -> F64 {
  (tab.bounding_boxes(css(`.stop circle[r="14"]`))[0].height / 2.0).floor()
}

fn count_in_frame(tab: BrowserTab, selector: Str) -> Int {
  frame = tab.bounding_box(css(".railway .zoomable-frame"))
  tab.bounding_boxes(css(selector)).count(
    box => frame.x <= box.x <= frame.x + frame.width - box.width
      and frame.y <= box.y <= frame.y + frame.height - box.height
  )
}

test "on a phone the labels start readable, however long or tall the map is" {
  set_time_limit(120s)
  first = each("Leighton", "Bd".repeat(20), "Cha".repeat(5))
  tab = on_a_phone("/?first={first}&second=Layton&method=sound_rules")
  expect 12.0 <= label_pixels(tab) <= 14.0 and count_in_frame(tab, ".stop.head circle") > 0
  expect not tab.overflows_horizontally(css("html"))
}

test "on a phone the map follows the walk, and can be shown whole" {
  set_time_limit(120s)
  tab = on_a_phone("/")
  expect count_in_frame(tab, ".terminus text") == 4 and count_in_frame(tab, ".stop circle") < 8
  for button in ["Go to the start", "Step forward", "Go to where they part"] {
    tab.click(button)
    wait(1s)
    expect count_in_frame(tab, ".stop.head circle") == tab.count(css(".stop.head"))
    expect label_pixels(tab) >= 12.0
  }

  // Neither a step nor the phone's address bar undoes a zoom that someone has chosen.
  tab.click("Show all")
  tab.click("Go to the end")
  tab.resize(360, 690)
  wait(1s)
  expect count_in_frame(tab, ".stop circle, .terminus text") == 12
}

test "the map is whole on a large screen, and is zoomed again as the screen or the map changes" {
  set_time_limit(120s)
  tab = on_a_phone("/?first=Featherstonehaugh&second=Fanshaw&method=sound_rules")
  tab.type("Rule book", "F = F or V")
  wait(1s)
  expect 12.0 <= label_pixels(tab) <= 14.0
  tab.resize(1280, 800)
  wait(1s)
  expect count_in_frame(tab, ".stop circle") == tab.count(css(".stop"))
  tab.resize(740, 360)
  wait(1s)
  expect 12.0 <= label_pixels(tab) <= 14.0
}

fn is_whole(tab: BrowserTab) -> Bool {
  count_in_frame(tab, ".stop circle, .terminus text") == tab.count(css(".stop, .terminus text"))
}

test "on a large phone held sideways the labels start readable, and the map can be shown whole" {
  set_time_limit(120s)
  (width, height) = each((915, 412), (932, 430))
  (first, second) = each(("Washington", "Wiggins"), ("Wojciechowski", "Voychehovsky"))
  tab = on_a_screen(width, height, "/?first={first}&second={second}&method=sound_rules")
  expect 12.0 <= label_pixels(tab) <= 14.0 and not is_whole(tab)
  tab.click("Show all")
  wait(1s)
  expect is_whole(tab)
}

const long_map = "/?first=Wojciechowski&second=Voychehovsky&method=sound_rules"

test "the labels start readable on a phone of any size, whichever way it's held" {
  set_time_limit(120s)
  (short, long) = each((320, 568), (390, 844), (414, 896), (402, 897), (430, 932), (440, 956))
  tab = on_a_screen(short, long, long_map)

  // The browser's own bars can take some of the height.
  for (width, height) in [(short, long), (long, short), (short, long - 90), (long, short - 90)] {
    tab.resize(width, height)
    wait(1s)
    expect 12.0 <= label_pixels(tab) <= 14.0 and count_in_frame(tab, ".terminus text") > 0
    expect not tab.overflows_horizontally(css("html"))
  }
}

test "a desktop's map starts whole, even in a window that's as narrow or as low as a phone" {
  set_time_limit(120s)
  tab = on_a_screen(1280, 800, long_map)
  for (width, height) in [(1280, 800), (1280, 412), (915, 800)] {
    tab.resize(width, height)
    wait(1s)
    expect is_whole(tab)
  }

  // Only the height changes here.
  tab.resize(915, 412)
  wait(1s)
  expect 12.0 <= label_pixels(tab) <= 14.0
  tab.resize(915, 800)
  wait(1s)
  expect is_whole(tab)
}
