import ./fixtures { stock }
import ./pasted { Sheet }
import ./plan { Plan }

test "a report that's pasted back gives the same titles" (first: Title, second: Title) {
  name = each("Eats, \"Shoots\"", "=1+1", "007", "")
  titles: List<Title> = [
    Title { ..first, id: 1, name, choice: none },
    Title { ..second, id: 2, name: "Wren", choice: none },
  ]
  sheet = Sheet(write(titles.map(it => outcome.work_out(it, stock))))
  var rebuilt = Plan(stock)
  expect sheet.seems_to_have_headings()
  rebuilt.take_in(sheet.lines(true, sheet.guess_contents(true)))
  expect rebuilt.titles == titles
}
