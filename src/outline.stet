// Lays out a tree as lines of text, with each parent above its children.
import ./tree { Tree }

// Deeper levels aren't indented further, so that there's still room for the command.
const max_levels = 12

// A command line may be megabytes long, which is too slow to draw at every key.
pub const max_visible_bytes = 2000

pub fn visible_part(command: Str) -> Str { command.first_bytes(max_visible_bytes) }

// `at` is the process's position in the snapshot, and `guide` is the branches to draw before it.
pub data Line { at: Size, guide: Text }

pub fn lines(tree: Tree) -> List<Line> {
  var last_child = Map<Size, Size>()
  for at in reverse tree.order {
    if tree.snapshot.parent_of(at) is some(parent) { last_child[parent] = at }
  }

  // For each process, the branches that pass by its children.
  var trunks = Map<Size, Text>(), outline = List<Line>()
  for at in reverse tree.order {
    if tree.snapshot.parent_of(at) is some(parent) and trunks.get(parent) is some(trunk) {
      is_last = last_child.get(parent) == at
      if trunk.char_count() >= 2 * max_levels {
        outline.push(Line { at, guide: trunk + "… " })
        trunks[at] = trunk
      } else {
        outline.push(Line { at, guide: trunk + if is_last { "└ " } else { "├ " } })
        trunks[at] = trunk + if is_last { "  " } else { "│ " }
      }
    } else {
      outline.push(Line { at, guide: "" })
      trunks[at] = ""
    }
  }

  outline
}
