import ./fixtures { headed, left_out_of }
import ./guesses { guess_contents }
import ./paste_routing { has_several_columns }

// Each line's cells, under the guesses that the page starts with.
fn guessed(text: Str) -> List<Text> {
  split = Sheet(text)
  sheet = split.with_headings(split.seems_to_have_headings())
  lines(sheet, guess_contents(sheet))
    .map(cells => cells.map(cell => "{cell.field.name}={cell.text}").join("; "))
}

test "without headings, the columns are in the grid's order" {
  expect guessed("1984\t129\t198\t320\t100\t5,000\tHB\n\n\t \nWren\t130") == [
    "title=1984; width=129; height=198; pages=320; paper=100; run=5,000; binding=HB",
    "title=Wren; width=130",
  ]
}

test "a cover size may be one cell, and the titles may be left out" {
  expect guessed("6 X 9 in\t320\t100\t5000")
    == ["width=6 in; height=9 in; pages=320; paper=100; run=5000"]
  expect guessed("Fox Box\t129×198\t320") == ["title=Fox Box; width=129; height=198; pages=320"]
}

test "headings are known in any order, and give their units to bare numbers" {
  text = "ISBN\tQty\tAuthor name\tTitle\tTrim size (cm)\tExtent\tPaper weight\tPaper thickness\tWeight in kg\n"
    + "978\t900\tAnn\tWren\t12.9 x 19.8\t320\t80\t0.1\t350 g"
  expect guessed(text) == [
    "run=900; title=Wren; width=12.9 cm; height=19.8 cm; pages=320; gsm=80; paper=0.1; weight=350 g",
  ]
}

test "a heading that could mean two things goes by the rest of the list" {
  expect guessed("Title,Format,Thickness\nWren,129x198,100")
    == ["title=Wren; width=129; height=198; paper=100"]
  expect guessed("Title,Format,Paper,Thickness\nWren,PB,100,21")
    == ["title=Wren; binding=PB; paper=100; thickness=21"]
  expect guessed("Title,Spine width,Estimated weight\nWren,21,300") == ["title=Wren; thickness=21"]
}

test "a title that sounds like a heading is still a title" {
  expect guessed("Paper Towns\t129\t198") == ["title=Paper Towns; width=129; height=198"]
  expect guessed("Paper Towns\t\t\t320 pages") == ["title=Paper Towns; pages=320 pages"]
}

test "a heading may start with a digit" {
  expect guessed("Title,1st print run,Pages\nWren,5000,320") == ["title=Wren; run=5000; pages=320"]
}

test "CSV is read with its quotes, even if one is never closed" {
  expect guessed("\"Eats, Shoots\",129,198\r\n") == ["title=Eats, Shoots; width=129; height=198"]
  expect guessed("Wren;128,5;198;320") == ["title=Wren; width=128,5; height=198; pages=320"]
  expect guessed("\"Wren,129,198") == ["title=\"Wren; width=129; height=198"]
}

expect guessed("").is_empty() and guessed("Title\tPages").is_empty()

test "every row of any text becomes one line" (text: Text, has_headings: Bool) {
  sheet = Sheet(text).with_headings(has_headings)
  contents = guess_contents(sheet)
  expect contents.size == sheet.width
  expect lines(sheet, contents).size == sheet.body().size
}

test "a column about something else, or in a unit that isn't known, is left out" {
  expect guessed("Title,Box qty,Cover weight,Print run\nWren,24,300,5000")
    == ["title=Wren; run=5000"]
  expect guessed("Title,Pages,Weight (oz)\nWren,320,14") == ["title=Wren; pages=320"]
}

const plain_headings = [
  "Title", "Size", "Width", "Height", "Pages", "Paper", "Caliper", "Print run", "Qty", "Binding",
  "GSM", "Paper weight", "Spine", "Book thickness", "Weight",
]

// Each of these changes what a column is about, or what its numbers count.
const strange_words = [
  "Box", "Series", "Board", "Jacket", "Date", "Cost", "oz", "lb", "000s", "ppi",
]

test "no heading with a word that isn't known fills a field, or keeps the right column from it" {
  for plain in plain_headings {
    expected = guessed("Copies,Extent,{plain}\n1,2,200")
    for word in strange_words {
      for strange in ["{word} {plain}", "{plain} {word}", "{plain} ({word})"] {
        expect guessed("{strange},Copies,Extent,{plain}\n100,1,2,200") == expected
        expect guessed("{strange},{strange}\n100,100") == [""]
      }
    }
  }
}

test "a heading's unit counts wherever it stands" {
  unit = each("cm", "in", "mm")
  heading = each("Spine ({unit}) measured", "Measured spine in {unit}", "[{unit}] spine")
  expect guessed("Title,{heading}\nWren,2") == ["title=Wren; thickness=2 {unit}"]
}

test "a list of measured copies gives the books' thickness, and not their paper's" {
  expect guessed("Title,Thickness,Weight\nHeron,25,310")
    == ["title=Heron; thickness=25; weight=310"]
}

type LeafMicrons = Int where 70 <= it <= 500
type SpineTenths = Int where 31 <= it <= 499

test "a column that only says thickness goes to the paper or the book, whichever it could be" (
  microns: LeafMicrons,
  tenths: SpineTenths,
) {
  (before, named) = each(
    ("Title", "Wren"),
    ("Title,Pages", "Wren,320"),
    ("Title,Paper", "Wren,Munken"),
    ("Title,Paper", "Wren,80 gsm"),
  )
  (leaf_mm, spine_mm) = ("0.{microns.zero_pad(3)}", "{tenths / 10}.{tenths % 10}")
  for (heading, text, field) in [
    ("Thickness", "{microns}", "paper"),
    ("Thickness", leaf_mm, "paper"),
    ("Thickness mm", leaf_mm, "paper"),
    ("Page thickness", leaf_mm, "paper"),
    ("Thickness", spine_mm, "thickness"),
    ("Thickness mm", spine_mm, "thickness"),
  ] {
    expect guessed("{before},{heading}\n{named},{text}")[0].contains("; {field}={text}")
  }
}

test "a thickness that could be either goes with most of its column, or else is left out" {
  unclear = each("2.5 mm", "60")
  expect guessed("Title,Thickness\nWren,{unclear}") == ["title=Wren"]
  expect guessed("Title,Thickness\nWren,{unclear}\nAuk,24")[0] == "title=Wren; thickness={unclear}"
  expect guessed("Title,Thickness\nWren,{unclear}\nAuk,110")[0] == "title=Wren; paper={unclear}"
}

test "a space, a stray quote or a tab doesn't make CSV split in the wrong places" {
  (text, line) = each(
    (
      "Title, Pages, Run\n\"Eats, Shoots\", 320, \"12,000\"",
      "title=Eats, Shoots; pages=320; run=12,000",
    ),
    ("Title,Run\n\"Eats, Shoots\",5\n\"Jaws\" revisited,6", "title=Eats, Shoots; run=5"),
    ("Title,Run\nWren\tand Auk,5", "title=Wren\tand Auk; run=5"),
  )
  expect guessed(text)[0] == line
}

test "one missing width doesn't shift the columns of a list that has no titles" {
  expect guessed("129\t198\t320\nTBC\t198\t96")[0] == "width=129; height=198; pages=320"
}

test "no one row's first cell moves the other rows' columns" {
  rows =
    each("Wren\t129\t198\t320", "\t129\t198\t320", "129\t198\t320\t100", "129x198\t320\t100\t900")
  odd = each("", "TBC", "300", "1984", "130x200")
  found = guessed("{rows}\n{odd}\t{rows.cut('\t').1 else ""}\n{rows}")
  expect found[0].contains("width=129; height=198; pages=320") and found[2] == found[0]
}

expect guessed("Title,Caliper (in)\nWren,0.004") == ["title=Wren; paper=0.004 in"]

// How a row compares with its three headings.
type Shape = whole | short | quoted | split_name | split_run | split_before_blank | blank_extra

test "CSV is read just as it would be without the rows that outrun its headings" (
  shapes: List<Shape>,
) {
  var all = "Title,Run,Thickness", sound = "Title,Run,Thickness"
  for at, shape in shapes {
    row = match shape {
      :whole => "Wren {at},900,25"
      :short => "Wren {at},900"
      :quoted => "\"Wren, {at}\",\"12,000\",25"
      :split_name => "Wren, the {at},110,25"
      :split_run => "Wren {at},12,100,25"
      :split_before_blank => "Wren {at},12,100,"
      :blank_extra => "Wren {at},900,25,"
    }

    all.add("\n{row}")
    if shape is :whole | :short | :quoted { sound.add("\n{row}") }
  }

  expect guessed(all) == guessed(sound)
  expect guessed(all).size == sound.lines().size - 1
}

test "a long row is still read between tabs, and in CSV that has no headings" {
  expect guessed("Title\tRun\nWren\t900\tlate\nAuk\t800\t")
    == ["title=Wren; run=900", "title=Auk; run=800"]
  expect guessed("Wren,129\nAuk,129,198")
    == ["title=Wren; width=129", "title=Auk; width=129; height=198"]
}

const estimate_spellings = ["approx", "Planned", "ESTIMATED", "Estimate", "Est."]

test "a thickness or a weight that's headed as an estimate is a heading, and is left out and named" {
  word = each(estimate_spellings)
  (name, text, field) = each(
    ("spine", "22.6", "thickness"),
    ("Thickness", "22.6", "thickness"),
    ("Book thickness mm", "22.6", "thickness"),
    ("weight", "300", "weight"),
    ("Measured weight (g)", "300", "weight"),
  )
  for heading in [
    "{word} {name}", "{name} ({word})", "{name} - {word}", "2027 {word} {name}", "{name}/{word}",
    "{word}\u{a0}{name}", "{word} depth",
  ] {
    list = "Title,{heading}\nWren,{text}"
    expect guessed(list) == ["title=Wren"] and has_several_columns(list)
    expect left_out_of(headed(list)) == [heading]

    // Nor does it keep a real measurement from its field.
    expect guessed("Title,{heading},{name}\nWren,{text},{text}9")[0].contains("{field}={text}9")
  }
}

test "an estimate is left out and named where the columns go by their order, too" {
  word = each(estimate_spellings)
  top = each(
    "Titel\tB\tH\tS\tP\tA\tE\tG\tDicke/{word}\t{word}\u{a0}Gewicht",
    "Title\tW\tH\tPages\t2026\tRun\tE\tG\t{word} spine\t{word} weight",
    "Spring 2027\nTitle\tW\tH\tPages\tPaper\tRun\tE\tG\t{word} spine\t{word} weight",
  )
  list = "{top}\nWren\t129\t198\t320\t100\t900\tPB\t80\t22.6\t300"
  for has_headings in [false, true] {
    sheet = Sheet(list).with_headings(has_headings)
    contents = guess_contents(sheet)
    expect contents[8..] == [:skip, :skip]
    expect passed_over(sheet, contents).count(it => it.contains(word)) == 2
  }
}

test "only a book's thickness and weight are left out for being approximate" {
  expect guessed("Title,Approx pages,Planned paper weight,Thickness (approx)\nWren,320,80,110")
    == ["title=Wren; pages=320; gsm=80; paper=110"]
  expect guessed("Title,Spine\nWest,approx 20\nWren,21")[1] == "title=Wren; thickness=21"
}

// Headings that are known, that compete for a field, that are nearly known, or that an export has.
const any_headings = [
  "Title", "Size", "Width", "Pages", "Est. pages", "Paper stock", "Caliper", "Thickness", "Format",
  "Order qty", "Print run", "Print run*", "Print\u{a0}run", "Spine/mm", "Planned spine", "Author",
  "Status", "Books per carton", "Estimated weight g", "",
]

type AnyHeading = Int where 0 <= it < any_headings.size

test "a headed column is named exactly when what it holds makes no difference" (
  drawn: List<AnyHeading>,
) {
  headings = drawn.map(at => any_headings[at])
  cells = List.filled(headings.size, "110")
  sheet = headed("Name\t{headings.join("\t")}\nWren\t{cells.join("\t")}")
  contents = guess_contents(sheet)
  var ignored = List<Text>()
  for column, heading in headings {
    var other = copy cells
    other[column] = "120"
    changed = headed("Name\t{headings.join("\t")}\nWren\t{other.join("\t")}")
    if heading != "" and lines(changed, contents) == lines(sheet, contents) {
      ignored.push(heading)
    }
  }

  expect passed_over(sheet, contents) == ignored
}
