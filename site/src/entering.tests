// What holds of a weight in each of the places where it can be entered.
import random
import test_tabs { BrowserTab, css, open_blank_tab, wait }
import ./steps { bank_cell, branch, enter, notices_in_view, row, select, usual_window }
import ./words { hundredths_text }

with test_tabs

type Place = form | typed_in_bank | pasted_in_bank

fn open_at(place: Place, language: Str = "en") -> BrowserTab {
  tab = open_blank_tab()
  tab.set_language(language)
  tab.resize(usual_window.width, usual_window.height)
  tab.visit("/")
  if place == :form { select(tab, "Kidneys") } else { tab.click("Question bank") }
  tab
}

// Enters a weight for Kidneys, and returns the weight that the page then shows.
fn weight_after(tab: BrowserTab, place: Place, text: Str) -> Text {
  if place == :form {
    enter(tab, "Weight, %", text)
    return tab.texts(css("{branch("Kidneys")} .weight"))[0].replace("weight ", "")
  }

  tab.click(bank_cell(3, "Weight"))
  if place == :typed_in_bank {
    tab.press("enter")
    enter(tab, css("[role=grid] input"), text)
    tab.press("escape")
  } else {
    tab.paste(css("[role=grid]"), "{text}\n")
  }

  row(tab, 3)[2]
}

test "a weight means the same in every place, with or without its percent sign" {
  set_time_limit(120s)
  place = each(Place.all)
  tab = open_at(place)
  var rng = random.new(1)
  for sign in ["", "%", " %", "\u{a0}%", "\u{202f}%", "% "] {
    for hundredths in [1, 10_000, 2 + rng.below(98), 100 + rng.below(9900)] {
      number = hundredths_text(hundredths)
      expect weight_after(tab, place, "{number}{sign}") == "{number}%"
    }
  }
}

test "every place takes the digits and the decimal mark of the designer's language" {
  set_time_limit(120s)
  place = each(Place.all)
  (language, text, weight) = each(
    ("de", "7,5", "7.5%"),
    ("de", "7.5 %", "7.5%"),
    ("ar-EG", "٧٫٥", "7.5%"),
    ("en", "45,10", "5%"),
  )
  expect weight_after(open_at(place, language: language), place, text) == weight
}

test "every place refuses the same weights, and says what's allowed" {
  set_time_limit(120s)
  place = each(Place.all)
  tab = open_at(place)
  for text in ["0", "100.01%", "101", "12.345", "7%%", "%", "seven", "-5", ""] {
    expect weight_after(tab, place, text) == "5%" and tab.is_disabled("Undo")
    [notice] = notices_in_view(tab) else panic("there's one notice for {text}")
    expect notice.ends_with(
      "Weight: Enter a percentage from 0.01 to 100, with two decimal places at most."
    )
    wait(1m)
  }
}
