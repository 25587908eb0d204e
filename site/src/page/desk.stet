// What the person is looking at.
import page
import ./hand

pub table Panel | title: Str {
  design        | "Design"
  index         | "Index"
}

pub var panel = Panel.design

// The name that has been looked up in the index.
pub var entry: Text? = none

pub var shows_flow = false

pub fn show_flow(is_shown: Bool) { @shows_flow = is_shown }

pub fn open(chosen: Panel) {
  @panel = chosen
  @entry = none
  hand.abandon_gesture()
  hand.select(none)
}

pub fn look_up(name: Text?) { @entry = name }

// Whether a menu or a question is open.
pub fn is_covered() -> Bool { page.exists("[role=menu], dialog") }
