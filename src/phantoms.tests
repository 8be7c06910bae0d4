// Names that a save uses, and that aren't documents.
import ./scenes { headlines, play }

test "a temporary name is no document, though it's swapped in one save and renamed in the next" {
  name = each("doc.txt.new", "sedXk29a1")
  swapping = "write {name} 4893; swap {name} doc.txt; remove {name}"
  expect headlines(play("{swapping}; wait 1000; write {name} 4895; rename {name} doc.txt")) == [
    "doc.txt, safe: write a temporary file, and swap it with the original",
    "doc.txt, safe: write a temporary file, and rename it over the original",
  ]
}
