// The steps that page tests share.
import test_tabs { BrowserTab, TestColor, becomes_true, css, open_blank_tab, open_tab, wait }
import ./picture/camera { Frame }
import ./picture/scene { focus_of }
import ./rules/day { Day }
import ./rules/evening { Evening }
import ./rules/plane { Point, point }

// Opens the game in a window where one pixel of the canvas is one unit of the scene.
pub fn open_game() -> BrowserTab {
  tab = open_tab("/")
  tab.set_frame_rate(4)
  tab.resize(1280, 900)
  spare = tab.bounding_box(css("canvas")).height - 740.0
  tab.resize(1280, 900 - spare.to_int_clamped())
  wait(1s)
  tab
}

pub fn open_on_touch_screen(width: Int, height: Int) -> BrowserTab {
  tab = open_blank_tab()
  tab.add_touch_screen()
  tab.resize(width, height)
  tab.visit("/")
  tab.set_frame_rate(4)
  wait(1s)
  tab
}

pub fn text_of(tab: BrowserTab, selector: Str) -> Text { tab.texts(css(selector)).join("|") }

pub fn is_pressed(tab: BrowserTab, button: Str) -> Bool {
  tab.attribute(button, "aria-pressed") == "true"
}

// Tonight's takings, and the balance.
pub fn figures(tab: BrowserTab) -> Text { text_of(tab, ".figures dd") }

// All that a player's presses can change. There are no coins to choose from once one has rolled.
pub data Seen {
  day: Text,
  show: Text,
  coins: Text,
  chosen: Text?,
  figures: Text,
  is_muted: Bool,
  dialogs: Int,
}

pub fn seen(tab: BrowserTab) -> Seen {
  coins = text_of(tab, ".choice .token")
  chosen = css(".choice[aria-pressed=true]")
  Seen {
    day: text_of(tab, ".goal strong"),
    show: text_of(tab, ".dock h2"),
    coins,
    chosen: if coins == "" { none } else { tab.attribute(chosen, "aria-label") },
    figures: figures(tab),
    is_muted: tab.count(css("[aria-label=Mute][aria-pressed=true]")) == 1,
    dialogs: tab.count(css("dialog")),
  }
}

// What a new browser shows.
pub const mondays_news = Seen {
  day: "Monday",
  show: "Coin 1 of 9 · 7:00 pm · The news",
  coins: "5|10|25",
  chosen: "Nickel",
  figures: "$0.00|$10.13",
  is_muted: false,
  dialogs: 0,
}

// What follows it, once the nickel has been lost.
pub const mondays_quiz = Seen {
  ..mondays_news,
  show: "Coin 2 of 9 · 7:30 pm · A quiz",
  coins: "10|25|1",
  chosen: "Dime",
}

pub fn while_rolling(before: Seen) -> Seen { Seen { ..before, coins: "", chosen: none } }

// These three read the guide, which has to be open.
pub fn bests(tab: BrowserTab) -> List<Text> { tab.texts(css(".guide td.best")) }

pub fn open_days(tab: BrowserTab) -> Text {
  Day.all.filter(day => tab.is_visible("Play {day.title}")).map(day => day.title).join(" ")
}

pub fn says_unread(tab: BrowserTab) -> Bool {
  tab.has_text(css(".guide"), "Some results couldn't be read.")
}

pub fn pixel(tab: BrowserTab, x: F64, y: F64) -> TestColor { tab.color_at(css("canvas"), x, y) }

// The pixel of the canvas that shows a point of the scene, while the coin waits on its mark.
pub fn pixel_for(tab: BrowserTab, evening: Evening, at: Point) -> Point {
  canvas = tab.bounding_box(css("canvas"))
  focus = focus_of(evening) else panic("there's no coin on the mark")
  frame = Frame(point(canvas.width, canvas.height), focus.x)
  (at - frame.corner) * frame.zoom
}

pub fn comes_to_say(tab: BrowserTab, words: Str) -> Bool {
  becomes_true(15s, () => text_of(tab, ".remark").starts_with(words))
}

// A point of the scene that's past the seat's front edge.
pub const on_the_rug = point(640.0, 735.0)

// Presses on a point of the canvas, and leaves the pointer down.
pub fn hold_at(tab: BrowserTab, at: Point) {
  tab.point_at(css("canvas"), at.x, at.y)
  tab.pointer_down()
}

// Leads the first coin along the front of the seat, and then up into the middle crack.
pub fn lead_into_crack(tab: BrowserTab) {
  hold_at(tab, point(900.0, 570.0))
  wait(3.5s)
  tab.point_at(css("canvas"), 640.0, 450.0)
  wait(2s)
  tab.pointer_up()
}

// Leads the chosen coin off the front, and stops within a frame of its drop.
pub fn drop_coin(tab: BrowserTab, coin: Str) {
  hold_at(tab, on_the_rug)
  expect comes_to_say(tab, "The {coin} went over the edge.")
  tab.pointer_up()
}

// Rolls coins straight off the front, and waits each time for the next show.
pub fn waste_coins(tab: BrowserTab, count: Int) {
  for _ in 0..count {
    hold_at(tab, on_the_rug)
    wait(5.5s)
    tab.pointer_up()
  }
}

// Rolls Monday's dime to where a lean to the left will circle it to rest, beside the left crack.
pub fn set_dime_rolling(tab: BrowserTab) {
  tab.click("Dime")
  tab.click("Roll")
  wait(2.5s)
}

// This stops within a frame of its lying flat.
pub fn bring_dime_to_rest(tab: BrowserTab) {
  set_dime_rolling(tab)
  tab.key_down("left")
  expect comes_to_say(tab, "Oh dear.")
  expect comes_to_say(tab, "The dime has come to rest.")
  tab.key_up("left")
}

// Where to hold the pointer on the canvas, for how long, and where to hold it after that.
pub data Route { first: (F64, F64), time: Duration, second: (F64, F64) }

// These were found by a search, for the coins and the moments that they're used with below.
pub const in_the_news = Route { first: (790.0, 490.0), time: 1.5s, second: (640.0, 450.0) }
pub const in_the_quiz = Route { first: (246.0, 490.0), time: 1.5s, second: (406.0, 460.0) }
const in_cartoons = Route { first: (790.0, 490.0), time: 3s, second: (660.0, 500.0) }
pub const in_cooking = Route { first: (246.0, 590.0), time: 5.5s, second: (396.0, 450.0) }
const last_nickel = Route { first: (1034.0, 575.0), time: 4.25s, second: (904.0, 500.0) }
const last_dollar = Route { first: (1034.0, 590.0), time: 5.25s, second: (904.0, 400.0) }

// Banks the coin that this key chooses, and waits for the next show.
pub fn bank(tab: BrowserTab, key: Str, route: Route) {
  tab.press(key)
  tab.point_at(css("canvas"), route.first.0, route.first.1)
  tab.pointer_down()
  wait(route.time)
  tab.point_at(css("canvas"), route.second.0, route.second.1)
  wait(13s - route.time)
  tab.pointer_up()
}

// Each of these plays from a second into Monday. This one stops as the fifth show begins.
pub fn bank_90_cents(tab: BrowserTab) {
  bank(tab, "1", in_the_news)
  bank(tab, "1", in_the_quiz)
  bank(tab, "1", in_cartoons)
  bank(tab, "2", in_cooking)
}

pub fn finish_with_a_nickel(tab: BrowserTab) {
  lead_into_crack(tab)
  wait(3s)
  waste_coins(tab, 8)
}

// That's both nickels, a dime, the penny and the half dollar.
pub fn finish_with_71_cents(tab: BrowserTab) {
  bank(tab, "1", in_the_news)
  bank(tab, "1", in_the_quiz)
  bank(tab, "2", in_cartoons)
  bank(tab, "2", in_cooking)
  waste_coins(tab, 4)
  bank(tab, "1", last_nickel)
}

pub fn finish_with_75_cents(tab: BrowserTab) {
  bank(tab, "3", in_the_news)
  waste_coins(tab, 2)
  bank(tab, "2", in_cooking)
  waste_coins(tab, 5)
}

pub fn finish_with_150_cents(tab: BrowserTab) {
  waste_coins(tab, 3)
  bank(tab, "2", in_cooking)
  waste_coins(tab, 3)
  tab.press("2")
  waste_coins(tab, 1)
  wait(11s)
  bank(tab, "1", last_dollar)
}

// Saves a result as another tab would.
pub fn store_result(tab: BrowserTab, day: Day, cents: Int) {
  tab.store(:unsent, "result/{day.name}-{cents}", "\{\"day\":\"{day.name}\",\"cents\":{cents}}")
}

pub fn saved_results(tab: BrowserTab) -> List<Text> {
  tab.stored_keys(:unsent).filter_map(key => tab.stored(:unsent, key)).sorted()
}

// Opens the game for someone who has a star for each day before this one.
pub fn open_game_on(day: Day) -> BrowserTab {
  tab = open_game()
  for earlier in Day.all[..Int(day)] { store_result(tab, earlier, earlier.lineup().goals.0) }
  tab.reload()
  wait(1s)
  tab
}
