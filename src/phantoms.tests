// Names that a save uses, and that aren't documents.
import ./pauses { Pause }
import ./scenes { headlines, play }

test "a temporary name is no document, though it's swapped in one save and renamed in the next" {
  name = each("doc.txt.new", "sedXk29a1")
  swapping = "write {name} 4893; swap {name} doc.txt; remove {name}"
  expect headlines(play("{swapping}; wait 1000; write {name} 4895; rename {name} doc.txt")) == [
    "doc.txt, safe: write a temporary file, and swap it with the original",
    "doc.txt, safe: write a temporary file, and rename it over the original",
  ]
}

table Writing | steps: Str {
  at_once     | "write T 4893"
  with_wait   | "write T 4893; wait 1000"
  reserved    | "open T; close T; wait 1000; write T 4893"
  tried_out   | "open T; close T; remove T; write T 4893"
}

table Publishing  | steps: Str {
  rename_over     | "rename T doc.txt"
  swap            | "swap T doc.txt; remove T"
  swap_back       | "swap doc.txt T; remove T"
  swap_and_keep   | "swap T doc.txt; rename T doc.txt~"
  aside           | "rename doc.txt doc.txt~; rename T doc.txt"
  delete          | "remove doc.txt; rename T doc.txt"
  by_another_name | "rename T u; rename u doc.txt"
}

data Use { writing: Writing, publishing: Publishing, rest: Pause }
type Uses = List<Use> where it.size <= 8

test "however a temporary name is used and reused, each save is the document's" (uses: Uses) {
  steps = uses.map(use => "{use.writing.steps}; {use.publishing.steps}; wait {use.rest.ms}")
  disk = play(steps.join("; ").replace("T", each("doc.txt.new", "sedXk29a1", "doc.txt4711")))
  expect headlines(disk).all(line => line.starts_with("doc.txt, safe"))
  expect disk.findings.size == uses.size
}

test "nor is a draft that's copied into the document a save, however often it's made" {
  once = "write t 4893; write doc.txt 4893; remove t; wait {each(0, 1000, 4000)}; "
  expect play(once.repeat(12)).saves("t") == []
}

test "a temporary file that's left behind doesn't bring its earlier uses with it" {
  once = "write t 4893; swap t doc.txt; remove t; wait {each(1000, 4000)}; "
  expect play("{once.repeat(3)} die t 100").saves("t").size == 1
}

test "but a new document's quick saves are all reported, though it's renamed in the end" {
  again = each("remove a; write a 20", "write t 20; swap t a; remove t", "write a 20")
  disk = play("write a 10; {"wait 1000; {again}; ".repeat(6)} wait 1000; rename a b")
  expect disk.saves("a").size == 7
}

test "and it isn't taken for the temporary one of a swap with an older temporary file" {
  disk = play("write t 20; write a 10; swap t a; remove t; remove a; write a 30")
  expect disk.saves("a").map(save => save.method.way) == [:new_file, :swap, :delete_then_write]
}
