// How the grid, the panel and the export show the part pallets that titles share.
import test_tabs { BrowserTab, css, open_tab }
import ./driver {
  cell, enter, exported, floor_totals, names, open_sharing, pack_in, pallet_of, results, search,
  spaces, totals,
}
import ./fixtures { ash, five_titles }
import ./proposal { Choice }
import ./title { Title }

with test_tabs

// The five titles, at three to a pallet: Ash starts S1, and Cedar and Damson join it.
const three_on_s1 = "2 S1, 1, 0 S1, 0 S1, 11"

fn set_titles_on_a_pallet(tab: BrowserTab, count: Str) {
  tab.click("Cartons and pallet")
  tab.type("Titles on a pallet", count)
  tab.click("Done")
}

test "three titles share S1, through a sort and a reload" {
  tab = open_sharing(five_titles)
  expect results(tab, 3) == "Small | 20 | 90 | 0 | S1 | Measured"
  tab.click("Print run")
  expect names(tab) == ["Damson", "Cedar", "Birch", "Ash", "Night Ferry"]
  expect spaces(tab) == "0 S1, 0 S1, 1, 2 S1, 11"
  tab.click("Export")
  expect exported(tab, "Floor spaces") == ["2", "1", "0", "0", "11"]
  expect exported(tab, "Shared pallet") == ["S1", "", "S1", "S1", ""]
  expect exported(tab, "Loading order") == ["2", "", "1", "3", ""]
  tab.reload()
  expect spaces(tab) == three_on_s1 and floor_totals(tab) == "Spaces saved 2, Floor spaces 14"
}

test "a sharing title's panel agrees with its row, and says how to load the pallet" {
  set_time_limit(120s)
  tab = open_sharing(five_titles)
  for (row, heading, caption) in [
    (1, "2 floor spaces", "1 full pallet and a share of S1, whose space is counted on this row"),
    (3, "0 floor spaces", "A share of S1, whose space is counted on the row of Ash"),
  ] {
    expect pallet_of(tab, row)
      == "90 cartons on shared pallet S1 | Cedar, Ash, Damson | 1,230 of 1,400 mm, 609.1 of 1,000 kg"
    expect tab.texts(css(".run-step :is(h3, .caption)")).join(": ") == "{heading}: {caption}"
  }

  expect tab.texts(css(".sum dd")) == ["0", "700", "7", "707"]
  expect tab.texts(css(".shared-step li")) == [
    "Cedar 35 spare cartons, 7 loose books",
    "Ash 50 spare cartons, 0 loose books",
    "Damson 4 spare cartons, 0 loose books",
  ]
  expect tab.texts(css(".shared-step dl div")) == [
    "Layer 1 18 of Cedar",
    "Layer 2 17 of Cedar and 1 of Ash",
    "Layers 3 to 4 18 of Ash in each",
    "Layer 5 13 of Ash, 4 of Damson and the carton of Cedar's 7 loose books",
  ]
  tab.click("How to load S1")
  expect tab.is_focused(css(".shared-step"))

  tab.click(cell(2, :name))
  expect tab.texts(css(".run-step .caption")) == ["1 part pallet"]
  expect tab.count(css(".shared-step, .shared-load")) == 0
}

test "the title limit makes two pairs, and so does a carton that would begin a sixth layer" {
  set_time_limit(120s)
  tab = open_sharing(five_titles)
  set_titles_on_a_pallet(tab, "2")
  expect pallet_of(tab, 1)
    == "86 cartons on shared pallet S1 | Cedar, Ash | 1,230 of 1,400 mm, 584.9 of 1,000 kg"
  expect pallet_of(tab, 4)
    == "49 cartons on shared pallet S2 | Birch, Damson | 798 of 1,400 mm, 421.0 of 1,000 kg"
  expect spaces(tab) == "2 S1, 1 S2, 0 S1, 0 S2, 11"
  expect floor_totals(tab) == "Spaces saved 2, Floor spaces 14"
  set_titles_on_a_pallet(tab, "3")
  enter(tab, 4, :run, "81")
  expect spaces(tab) == "2 S1, 1 S2, 0 S1, 0 S2, 11"
}

test "a tie goes to the title that was added first" {
  tab = open_sharing(five_titles)
  enter(tab, 2, :run, "1,000")
  expect spaces(tab) == three_on_s1
  enter(tab, 2, :run, "1,001")
  expect spaces(tab) == "2 S2, 1 S1, 0 S1, 0 S2, 11"
  expect pallet_of(tab, 3).contains("S1 | Birch, Cedar |")
  expect pallet_of(tab, 4).contains("S2 | Ash, Damson |")
}

test "a title that's kept alone stays so through a pasted update" {
  set_time_limit(120s)
  tab = open_sharing(five_titles)
  tab.click("Keep alone")
  expect spaces(tab) == "2, 1 S1, 0 S1, 0 S1, 11"
  expect pallet_of(tab, 2)
    == "85 cartons on shared pallet S1 | Birch, Cedar, Damson | 1,230 of 1,400 mm, 677.8 of 1,000 kg"
  tab.paste(css("h1"), "Title\tPrint run\nAsh\t2,820")
  tab.click("Update 1 title")
  expect driver.shown(tab, 1, :run) == "2,820" and spaces(tab) == "2, 1 S1, 0 S1, 0 S1, 11"
  tab.click("Export")
  expect exported(tab, "Keep alone") == ["Yes", "", "", "", ""]
  expect exported(tab, "Loading order") == ["", "1", "2", "3", ""]
  tab.click("Undo")
  tab.click("Undo")
  expect spaces(tab) == three_on_s1
}

test "a title in another pattern doesn't share, and one with fewer books to a carton does" {
  set_time_limit(120s)
  tab = open_sharing(five_titles)
  tab.click(cell(3, :name))
  tab.click(css(".patterns button", showing: "Lengthwise"))
  expect spaces(tab) == "2 S1, 1, 1, 0 S1, 11"
  expect floor_totals(tab) == "Spaces saved 1, Floor spaces 15"
  tab.click("Undo")
  enter(tab, 3, :thickness, "21.0")
  expect results(tab, 3) == "Small | 18 | 90 | 0 | S1 | Measured"
  expect pallet_of(tab, 3).starts_with("90 cartons on shared pallet S1 | Cedar, Ash |")
  expect tab.texts(css(".shared-step li"))[0] == "Cedar 39 spare cartons, 5 loose books"
  expect spaces(tab) == "2 S1, 1 S2, 0 S1, 0 S2, 11"
}

test "the sharing follows from a number of books per carton" {
  set_time_limit(120s)
  tab = open_sharing(five_titles)
  expect pallet_of(tab, 1).contains("S1 | Cedar, Ash, Damson |")
  pack_in(tab, 1, "16")
  expect pallet_of(tab, 1)
    == "89 cartons on shared pallet S1 | Damson, Ash | 1,230 of 1,400 mm, 465.8 of 1,000 kg"
  expect pallet_of(tab, 2)
    == "81 cartons on shared pallet S2 | Birch, Cedar | 1,230 of 1,400 mm, 653.6 of 1,000 kg"
  expect totals(tab).last() == "Floor spaces 14"
}

test "a title that has no remainder, or isn't counted, takes no part" {
  tab = open_sharing(five_titles)
  enter(tab, 1, :run, "1,800")
  expect spaces(tab) == "1, 1 S1, 0 S1, 0 S1, 11"
  expect floor_totals(tab) == "Spaces saved 2, Floor spaces 13"
  enter(tab, 1, :thickness, "300")
  expect results(tab, 1).ends_with("Doesn't fit") and spaces(tab) == ", 1 S1, 0 S1, 0 S1, 11"
  expect floor_totals(tab) == "Spaces saved 2, Floor spaces 12"
}

test "one more loose book takes two heavy titles over the weight limit" {
  tab = open_sharing(fixtures.elm_and_fir)
  expect results(tab, 1) == "Small | 20 | 72 | 1 | S1 | Measured"
  expect spaces(tab) == "1 S1, 0 S1" and floor_totals(tab) == "Spaces saved 1, Floor spaces 1"
  expect pallet_of(tab, 2)
    == "83 cartons on shared pallet S1 | Elm, Fir | 1,230 of 1,400 mm, 999.6 of 1,000 kg"
  enter(tab, 2, :run, "644")
  expect spaces(tab) == "1, 1" and floor_totals(tab) == "Spaces saved 0, Floor spaces 2"
}

test "two tabs change the sharing at once, and both show all of it" {
  set_time_limit(120s)
  first = open_sharing(five_titles)
  second = open_tab("/")
  second.click("Cartons and pallet")
  second.type("Titles on a pallet", "2")
  first.click("Keep alone")
  second.click("Done")
  for tab in [first, second] { expect spaces(tab) == "2, 1 S1, 0 S1, 1, 11" }
}

test "a search for a pallet finds its titles, and neither that nor a filter changes the sharing" {
  tab = open_sharing(five_titles)
  search(tab, "S1")
  expect names(tab) == ["Ash", "Cedar", "Damson"] and spaces(tab) == "2 S1, 0 S1, 0 S1"
  search(tab, "cedar")
  expect spaces(tab) == "0 S1" and floor_totals(tab) == "Spaces saved 2, Floor spaces 14"
  search(tab, "")
  driver.filter_by(tab, "Measured")
  expect spaces(tab) == "2 S1, 1, 0 S1, 0 S1"
}

test "S10 isn't sorted next to S1, or found by a search for it" {
  tab = open_sharing(
    List.filled_by(22, i => Title { ..ash, name: "Book {i}", run: 20 }),
    max_titles: 2,
  )
  tab.click("Shared pallet")
  expect names(tab)[..4] == ["Book 0", "Book 1", "Book 2", "Book 3"]
  search(tab, "s1")
  expect names(tab) == ["Book 0", "Book 1"]
  search(tab, "book S10")
  expect names(tab) == ["Book 18", "Book 19"]
}

test "a changed packing is compared as if the title stood alone, and says so when it shares" {
  // As estimated, 1,500 would go on one pallet. At 27.5 mm they leave 17 cartons and 2 books over.
  thicker = Title {
    ..ash,
    name: "Gum",
    pages: 352,
    microns: 110,
    gsm: 60,
    measured_mm: 27.5,
    run: 1500,
  }

  tab = open_sharing([Title { ..thicker, choice: Choice { carton_id: 1 } }, ash])
  changes: List<Text> = ["Books per carton 20 → 14", "Floor spaces 1 → 2"]
  expect results(tab, 1) == "Small | 14 | 90 | 1 | S1 | Packing changed"
  expect tab.texts(css(".notice span"))
    == changes + ["It shares S1, but its floor spaces are compared as if it stood alone."]
  tab.click("Keep alone")
  expect results(tab, 1) == "Small | 14 | 90 | 2 |  | Packing changed"
  expect tab.texts(css(".notice span")) == changes
}

test "a pasted list's preview says that its floor spaces are before any sharing" {
  (max_titles, heading) = each((1, "Floor spaces"), (3, "Spaces if alone"))
  tab = open_sharing(five_titles, max_titles: max_titles)
  tab.paste(css("h1"), "Title\tPrint run\nDamson\t60")
  expect tab.texts(css(".preview tr > :last-child")).join(": ") == "{heading}: 1"
}
