// The owner's cases for "Pack in cartons of", on the page.
import test_tabs { BrowserTab, css }
import ./driver {
  cell, enter, exported, number_box, open_saved, open_sharing, pack_in, pallet_of, results, totals,
}
import ./fixtures { ash, five_titles }
import ./title { Title }

with test_tabs

const night_ferry = 5

fn open_alone() -> BrowserTab { open_sharing(five_titles, max_titles: 1) }

// The full pallets, the spare cartons and the loose books.
fn split(tab: BrowserTab) -> Text {
  terms = tab.texts(css(".sum dt"))
  "{terms[0].cut(' ').0}, {terms[1].cut(' ').0}, {tab.texts(css(".sum dd"))[2]}"
}

fn in_use(tab: BrowserTab) -> List<Text> { tab.texts(css("[aria-pressed=true]")) }

// As the release before the box wrote it.
const earlier_plan = `{"titles":[{"id":1,"name":"Ash","width":129,"height":198,"run":2800,`
  + `"binding":"paperback","measured_mm":20.0,"measured_grams":290,"is_kept_alone":false},{"id":2,`
  + `"name":"Birch","width":129,"height":198,"run":900,"binding":"paperback","measured_mm":20.0,`
  + `"measured_grams":400,"is_kept_alone":false},{"id":3,"name":"Cedar","width":129,"height":198,`
  + `"run":707,"binding":"paperback","measured_mm":20.0,"measured_grams":350,`
  + `"is_kept_alone":false},{"id":4,"name":"Damson","width":129,"height":198,"run":80,`
  + `"binding":"paperback","measured_mm":20.0,"measured_grams":290,"is_kept_alone":false},{"id":5,`
  + `"name":"Night Ferry","width":111,"height":178,"pages":416,"microns":90,"run":25000,`
  + `"binding":"paperback","gsm":52,"is_kept_alone":false}],"warehouse":{"cartons":[{"id":1,`
  + `"name":"Small","length":270,"width":205,"height":200,"wall":4,"empty_grams":260,`
  + `"max_kg":12.0},{"id":2,"name":"Royal","length":325,"width":240,"height":220,"wall":4,`
  + `"empty_grams":340,"max_kg":15.0},{"id":3,"name":"Wide","length":390,"width":285,"height":170,`
  + `"wall":4,"empty_grams":420,"max_kg":15.0},{"id":4,"name":"Folio","length":380,"width":320,`
  + `"height":130,"wall":4,"empty_grams":520,"max_kg":18.0}],"pallet":{"length":1200,"width":1000,`
  + `"deck":150,"empty_kg":25,"max_height":1400,"max_kg":1000,"max_titles":1}},"next_id":6}`

test "a plan that was saved earlier has empty boxes, which refuse other text" {
  set_time_limit(120s)
  tab = open_saved(earlier_plan)
  for at, spaces in ["2", "1", "1", "1", "11"] {
    tab.click(cell(at + 1, :name))
    expect tab.value(number_box) == "" and driver.shown(tab, at + 1, :spaces) == spaces
  }

  for text in ["0", "2.5", "ten"] {
    pack_in(tab, 1, text)
    expect tab.is_visible(
      "“Pack in cartons of” must be a whole number from 1 to 1,000, so it stays empty."
    )
    expect tab.value(number_box) == "" and tab.stored(:local, "plan") == earlier_plan
  }

  expect tab.is_disabled("Undo")
}

test "Night Ferry is packed in cartons of 30, which is one step of Undo, and is saved" {
  set_time_limit(120s)
  tab = open_alone()
  pack_in(tab, night_ferry, "30")
  expect tab.has_text(css(".chosen"), "Chosen by hand")
  expect results(tab, night_ferry) == "Royal | 30 | 70 | 12 | Estimated"
  expect tab.texts(css(".carton-step .caption")) == ["Royal: 3 stacks of 10, 67% full"]
  expect tab.texts(css(".gauge"))[1..]
    == ["Pallet weight 523.4 of 1,000 kg", "Carton weight 7.2 of 15.0 kg"]
  expect split(tab) == "11, 63, 10"
  tab.click("Export")
  expect exported(tab, "Books per carton") == ["20", "20", "20", "20", "30"]
  tab.click("Undo")
  expect results(tab, night_ferry) == "Royal | 33 | 70 | 11 | Estimated"
  expect tab.value(number_box) == "" and tab.is_disabled("Undo") and tab.count(css(".chosen")) == 0
  tab.click("Redo")
  tab.reload()
  tab.click(cell(night_ferry, :name))
  expect results(tab, night_ferry) == "Royal | 30 | 70 | 12 | Estimated"
    and tab.value(number_box) == "30"
}

test "a number stays through a pasted update, and goes with the best packing" {
  set_time_limit(120s)
  tab = open_alone()
  pack_in(tab, night_ferry, "30")
  tab.paste(css("h1"), "Title\tPages\tPrint run\nNight Ferry\t384\t26,000")
  expect tab.texts(css(".preview tr > :last-child")) == ["Floor spaces", "13"]
  tab.click("Update 1 title")
  expect results(tab, night_ferry) == "Royal | 30 | 70 | 13 | Estimated"
    and split(tab) == "12, 26, 20"
  tab.click("Use the best packing")
  expect results(tab, night_ferry) == "Royal | 36 | 70 | 11 | Estimated"
    and tab.value(number_box) == ""
}

test "another carton and pattern keep the number, and stay when the box is emptied" {
  set_time_limit(120s)
  tab = open_alone()
  pack_in(tab, 1, "16")
  expect split(tab) == "1, 85, 0"
  expect tab.texts(css(".cartons button"))
    == ["Small 16 1,440", "Royal 16 1,120", "Wide 16 960", "Folio 16 1,152"]
  tab.click(css(".cartons button", showing: "Royal"))
  tab.click(css(".patterns button", showing: "Lengthwise"))
  expect in_use(tab) == ["Royal 16 960", "Lengthwise 12 × 5"] and split(tab) == "2, 55, 0"
  pack_in(tab, 1, "")
  expect in_use(tab) == ["Royal 22 1,320", "Lengthwise 12 × 5"] and split(tab) == "2, 7, 6"
}

test "lighter cartons let a heavy title have another layer, in the pattern that was chosen" {
  set_time_limit(120s)
  elm = Title { ..ash, name: "Elm", run: 3200, measured_grams: 580 }
  tab = open_sharing(five_titles + [elm], max_titles: 1)
  tab.click(cell(6, :name))
  tab.click(css(".cartons button", showing: "Small"))
  tab.click(css(".patterns button", showing: "Two blocks"))
  expect results(tab, 6) == "Small | 20 | 72 | 3 | Measured"
    and in_use(tab)[1] == "Two blocks 18 × 4"
  pack_in(tab, 6, "18")
  expect results(tab, 6) == "Small | 18 | 90 | 2 | Measured"
    and in_use(tab)[1] == "Two blocks 18 × 5"
  expect tab.texts(css(".gauge"))[1] == "Pallet weight 988.0 of 1,000 kg"
    and split(tab) == "1, 87, 14"
}

test "a measurement that leaves room for the number changes no packing, until the box is emptied" {
  set_time_limit(120s)
  tab = open_alone()
  pack_in(tab, night_ferry, "30")
  enter(tab, night_ferry, :thickness, "20.5")
  expect results(tab, night_ferry) == "Royal | 30 | 70 | 12 | Measured"
    and split(tab) == "11, 63, 10"
  expect tab.texts(css(".gauge"))[1..]
    == ["Pallet weight 523.4 of 1,000 kg", "Carton weight 7.2 of 15.0 kg"]
  pack_in(tab, night_ferry, "")
  expect results(tab, night_ferry) == "Royal | 30 | 70 | 12 | Packing changed"
  expect tab.texts(css(".notice span")) == ["Books per carton 33 → 30", "Floor spaces 11 → 12"]
}

test "the sharing follows from the number" {
  set_time_limit(120s)
  tab = open_sharing(five_titles)
  expect pallet_of(tab, 1).contains("S1 | Cedar, Ash, Damson |")
  pack_in(tab, 1, "16")
  expect pallet_of(tab, 1)
    == "89 cartons on shared pallet S1 | Damson, Ash | 1,230 of 1,400 mm, 465.8 of 1,000 kg"
  expect pallet_of(tab, 2)
    == "81 cartons on shared pallet S2 | Birch, Cedar | 1,230 of 1,400 mm, 653.6 of 1,000 kg"
  expect totals(tab).last() == "Floor spaces 14"
}
