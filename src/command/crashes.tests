// A kill, a power cut or a failing disk at each of a command's file operations.
import server/scenarios { check_all_or_nothing }
import ../main { posts, with_cave, with_large_cave, with_machine }

// Between them, these would show a stamp that had reached only some of its pages.
const readings: List<Text> = [
  "check cave",
  "ray cave 1,999 1,0",
  "ray cave 1195,999 1195,0",
  "point cave 1501,15",
]

table Change     | arguments: Str              | new_posts: Int {
  across_pages   | "carve cave 0,15 1200,999"  | 0
  frees_pages    | "carve cave -9,-9 1100,999" | 0
  grows_the_file | "batch cave"                | 300
}

test "whatever fails, a stamp appears whole or not at all" with scenarios {
  set_time_limit(300s)
  change = each(Change.all)
  input = posts(400, 400 + change.new_posts)
  with_large_cave(() => check_all_or_nothing(change.arguments, input, reads: readings))
}

test "whatever fails, a new level is whole or missing" with scenarios {
  with_machine(() => check_all_or_nothing("new cave", reads: ["check cave"]))
}

test "whatever fails, a copy is whole or missing, and its original is as it was" with scenarios {
  with_cave(() => check_all_or_nothing("copy cave kept/spare", reads: [
    "check kept/spare",
    "outline kept/spare 0,0 99,99",
    "check cave",
    "info cave",
  ]))
}
