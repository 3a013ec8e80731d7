// Which of the page's screens is showing.
import ./listing

pub table Screen | label: Str {
  desk           | "Corrections"
  pairings       | "Pairings"
  sheet          | "Typesetter’s sheet"
  texts          | "Your book"
  pages          | "Pages"
}

pub type Overlay = help | palette

pub var showing = Screen.desk
pub var overlay: Overlay? = none

pub fn show(chosen: Screen) {
  // The list isn't told that it has lost the focus when its screen goes.
  if chosen != :desk { listing.set_focus(false) }
  @showing = chosen
}

pub fn set_overlay(overlay: Overlay?) { @overlay = overlay }
