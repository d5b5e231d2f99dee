// The folder that holds one class's homework.
import file_trees
import io
import system { Setting }
import ./assign { Assignment }
import ./operations { Mistake }

const puzzle_ending = ".puzzle"

// Refuses a folder that's there already, or whose parent isn't.
pub fn check_new(folder: Setting) {
  if io.exists("{folder}") { fail io.error("{folder}", :exists) }
  if io.stat("{folder.parent_folder()}")?.kind != :folder {
    fail Mistake { message: "{folder}: its parent folder doesn't exist" }
  }
}

// Makes the folder and then calls `announce`. If either fails, no new folder is left.
pub fn create(folder: Setting, assignments: [Assignment], announce: fn() fails io.Error) {
  // The name may have been taken while the puzzles were being chosen.
  check_new(folder)

  path: Path = "{folder}"
  options = system.TreeOptions { max_total_bytes: Size.largest(), mode: 0o666 }
  var is_filled = false
  file_trees.save_tree_with(path, options, tree => {
    fill(edit tree, assignments)
    is_filled = true
  }) catch failure {
    // Only this failure can come once the folder is in place. After others, it may be another
    // run's.
    if is_filled and failure.code == "other" { io.remove_tree(path) }
    fail Mistake { message: "couldn't make {folder}: {failure.operator_message()}" }
  }

  announce() catch failure {
    io.remove_tree(path)
    fail failure
  }
}

fn fill(edit tree: file_trees.TreeWriter, assignments: [Assignment]) {
  for each in assignments {
    tree.add_file("key/{each.student}{puzzle_ending}", add => add(each.key))
    tree.add_file("handouts/{each.student}{puzzle_ending}", add => add(each.handout))
  }

  tree.add_folder("answers")
}
