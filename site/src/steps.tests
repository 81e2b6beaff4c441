// What the page tests do to a tab, and the parts of the page that several of them read.
import json
import math { tau }
import test_tabs { BrowserTab, TestColor, css, open_blank_tab, open_tab, wait }
import ./progress { Progress }
import ./round { Round }
import ./samples { save_of, tea_round }
import ./strobe { Rate }

pub const entries = css(".notebook tr:has(.seen)")
pub const notches = css(".notches span")
pub const possible = css(".chart .possible")
pub const switches = css(".segmented [aria-pressed=true]")
pub const notices = css(".damage p")

// Players' saves are under this key, so the tests don't take it from the code.
const save_key = "progress"

pub fn stored_save(tab: BrowserTab) -> Text {
  tab.stored(:unsent, save_key) else panic("nothing is saved")
}

pub fn saved(tab: BrowserTab) -> Progress { json.decode<Progress>(stored_save(tab)) }

// Stet copies a save that it can't read here, before it writes over it.
pub fn unread_copy(tab: BrowserTab) -> Text? { tab.stored(:unsent, "{save_key}.unread") }

// Writes the save as another tab would, or erases it. A tab that's asleep doesn't hear of that.
pub fn put_save(tab: BrowserTab, save: Str?, is_heard: Bool = true) {
  tab.store(:unsent, save_key, save, is_heard: is_heard)
}

// The same, as an earlier version of the page would.
pub fn put_older_save(tab: BrowserTab, save: Str, is_heard: Bool = true) {
  tab.store(:local, save_key, save, is_heard: is_heard)
}

pub fn reopen_on(tab: BrowserTab, save: Str) {
  put_save(tab, save, is_heard: false)
  tab.reload()
}

pub fn open_save(save: Str, browser: Str = "tab") -> BrowserTab {
  tab = open_tab("/", browser: browser)
  reopen_on(tab, save)
  tab
}

pub fn open_older_save(save: Str) -> BrowserTab {
  tab = open_blank_tab()
  put_older_save(tab, save)
  tab.visit("/")
  tab
}

pub fn open_round(round: Round, browser: Str = "tab") -> BrowserTab {
  open_save(save_of(round), browser: browser)
}

pub fn open_tea_plate() -> BrowserTab { open_round(tea_round()) }

pub fn tune_to(tab: BrowserTab, rate: Rate) {
  notch = tab.texts(notches).find("{rate}") else panic("the dial has no such rate")
  tab.type("Flash rate", "{notch}")
}

pub fn fire_at(tab: BrowserTab, rate: Rate) {
  tune_to(tab, rate)
  tab.click("Fire a burst")
}

pub fn stop_wheel(tab: BrowserTab) {
  tab.set_frame_rate(4)
  tab.click("Stop the wheel")
  wait(3s)
}

// Goes to the cabinet, and reads the line at its top.
pub fn totals(tab: BrowserTab) -> Text {
  tab.click("Cabinet")
  tab.texts(css(".totals")).join("; ")
}

// The plate's radius is 100 and the wheel's is 108. Places are in turns, clockwise from the top.
pub fn colors_on_plate(tab: BrowserTab, radius: F64, places: [F64]) -> List<TestColor> {
  half = tab.bounding_box(css("canvas")).width / 2.0
  reach = half * radius / 108.0
  places.map(place => {
    angle = place * tau
    tab.color_at(css("canvas"), half + reach * angle.sin(), half - reach * angle.cos())
  })
}

// The bands share the plate evenly, from a radius of 16 out to 94.
pub fn middle_of_band(band: Int, bands: Int) -> F64 { 16.0 + 78.0 * (F64(band) + 0.5) / F64(bands) }
