// Plans that earlier releases saved. They're literal text, so that no later change can alter them.
import test_tabs { css }
import ./driver { cell, enter, floor_totals, number_box, open_saved, pack_in, shown, spaces }

with test_tabs

// As the release before "Measure again" wrote it.
const before_marks =
  `{"titles":[{"id":1,"name":"Heron","width":130,"height":200,"pages":388,"microns":100,`
    + `"run":5000,"binding":"paperback","gsm":56,"measured_grams":310}],"warehouse":{"cartons":[`
    + `{"id":1,"name":"Box","length":390,"width":290,"height":200,"wall":5,"empty_grams":500,`
    + `"max_kg":15.0}],"pallet":{"length":1200,"width":1000,"deck":150,"empty_kg":25,`
    + `"max_height":1250,"max_kg":1000}},"next_id":2}`

test "a plan that was saved before there were marks opens unmarked, and a change marks it" {
  tab = open_saved(before_marks)
  expect (shown(tab, 1, :name), shown(tab, 1, :status)) == ("Heron", "Measured")
  enter(tab, 1, :pages, "380")
  tab.click(cell(1, :status))
  expect tab.texts(css(".old span")) == ["Since the weight was measured:", "Pages 388 → 380"]
}

// As the release before sharing wrote it.
const before_sharing = `{"titles":[{"id":1,"name":"Ash","width":129,"height":198,"run":2800,`
  + `"binding":"paperback","measured_mm":20.0,"measured_grams":290},{"id":2,"name":"Birch",`
  + `"width":129,"height":198,"run":900,"binding":"paperback","measured_mm":20.0,`
  + `"measured_grams":400},{"id":3,"name":"Cedar","width":129,"height":198,"run":707,`
  + `"binding":"paperback","measured_mm":20.0,"measured_grams":350},{"id":4,"name":"Damson",`
  + `"width":129,"height":198,"run":80,"binding":"paperback","measured_mm":20.0,`
  + `"measured_grams":290},{"id":5,"name":"Night Ferry","width":111,"height":178,"pages":416,`
  + `"microns":90,"run":25000,"binding":"paperback","gsm":52}],"warehouse":{"cartons":[{"id":1,`
  + `"name":"Small","length":270,"width":205,"height":200,"wall":4,"empty_grams":260,`
  + `"max_kg":12.0},{"id":2,"name":"Royal","length":325,"width":240,"height":220,"wall":4,`
  + `"empty_grams":340,"max_kg":15.0},{"id":3,"name":"Wide","length":390,"width":285,`
  + `"height":170,"wall":4,"empty_grams":420,"max_kg":15.0},{"id":4,"name":"Folio","length":380,`
  + `"width":320,"height":130,"wall":4,"empty_grams":520,"max_kg":18.0}],"pallet":{"length":1200,`
  + `"width":1000,"deck":150,"empty_kg":25,"max_height":1400,"max_kg":1000}},"next_id":6}`

test "a plan that was saved before sharing opens with none, and shares once it's allowed to" {
  set_time_limit(120s)
  tab = open_saved(before_sharing)
  expect spaces(tab) == "2, 1, 1, 1, 11" and floor_totals(tab) == "Floor spaces 16"
  expect not tab.is_checked("Keep alone") and not tab.is_visible("Shared pallet")
  tab.click("Cartons and pallet")
  expect tab.value("Titles on a pallet") == "1"
  tab.type("Titles on a pallet", "3")
  tab.press("enter")
  expect tab.texts(css("dialog footer p")) == ["The titles need 14 floor spaces."]
  tab.click("Done")
  expect spaces(tab) == "2 S1, 1, 0 S1, 0 S1, 11" and tab.is_visible("Shared pallet")
  expect floor_totals(tab) == "Spaces saved 2, Floor spaces 14"
  tab.click("Undo")
  expect spaces(tab) == "2, 1, 1, 1, 11" and floor_totals(tab) == "Floor spaces 16"
}

// As the release before "Pack in cartons of" wrote it.
const before_numbers = `{"titles":[{"id":1,"name":"Ash","width":129,"height":198,"run":2800,`
  + `"binding":"paperback","measured_mm":20.0,"measured_grams":290,"is_kept_alone":false},{"id":2,`
  + `"name":"Birch","width":129,"height":198,"run":900,"binding":"paperback","measured_mm":20.0,`
  + `"measured_grams":400,"is_kept_alone":false},{"id":3,"name":"Cedar","width":129,"height":198,`
  + `"run":707,"binding":"paperback","measured_mm":20.0,"measured_grams":350,`
  + `"is_kept_alone":false},{"id":4,"name":"Damson","width":129,"height":198,"run":80,`
  + `"binding":"paperback","measured_mm":20.0,"measured_grams":290,"is_kept_alone":false},{"id":5,`
  + `"name":"Night Ferry","width":111,"height":178,"pages":416,"microns":90,"run":25000,`
  + `"binding":"paperback","gsm":52,"is_kept_alone":false}],"warehouse":{"cartons":[{"id":1,`
  + `"name":"Small","length":270,"width":205,"height":200,"wall":4,"empty_grams":260,`
  + `"max_kg":12.0},{"id":2,"name":"Royal","length":325,"width":240,"height":220,"wall":4,`
  + `"empty_grams":340,"max_kg":15.0},{"id":3,"name":"Wide","length":390,"width":285,"height":170,`
  + `"wall":4,"empty_grams":420,"max_kg":15.0},{"id":4,"name":"Folio","length":380,"width":320,`
  + `"height":130,"wall":4,"empty_grams":520,"max_kg":18.0}],"pallet":{"length":1200,"width":1000,`
  + `"deck":150,"empty_kg":25,"max_height":1400,"max_kg":1000,"max_titles":1}},"next_id":6}`

test "a plan that was saved before there were numbers has empty boxes, which refuse other text" {
  set_time_limit(120s)
  tab = open_saved(before_numbers)
  for at, needed in ["2", "1", "1", "1", "11"] {
    tab.click(cell(at + 1, :name))
    expect tab.value(number_box) == "" and shown(tab, at + 1, :spaces) == needed
  }

  for text in ["0", "2.5", "ten"] {
    pack_in(tab, 1, text)
    expect tab.is_visible(
      "“Pack in cartons of” must be a whole number from 1 to 1,000, so it stays empty."
    )
    expect tab.value(number_box) == "" and tab.stored(:local, "plan") == before_numbers
  }

  expect tab.is_disabled("Undo")
}
