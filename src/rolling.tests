// Rolling backups, which are kept under a document's numbered names.
import ./scenes { headlines, play }

const first = "a.blend, safe: write a temporary file, and rename it to the new name"
const later = "a.blend, safe: move the original aside, and rename a temporary file into place"

test "three saves as Blender makes them are three saves of the document" {
  room = each("rename a.blend1 a.blend2", "remove a.blend1")
  once = "write a.blend@ 4890; {room}; rename a.blend a.blend1; rename a.blend@ a.blend"
  expect headlines(play("{once}; wait {each(1000, 4000)}; ".repeat(3))) == [first, later, later]
}
