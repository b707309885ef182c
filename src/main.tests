// These tests run the real main on a simulated machine.
import file_details
import random
import server/scenarios {
  CommandResult, check_all_or_nothing, check_concurrent, read_file_bytes, run_command, write_file,
}
import sim
import ./model { Stamp }

fn with_new_cave(scene: fn()) {
  scenarios.run(main, autostart: false, () => {
    expect output("new cave") == ""
    scene()
  })
}

// Starts with a level called "cave", which has a floor from 0,0 to 100,10.
fn with_cave(scene: fn()) {
  with_new_cave(() => {
    expect output("fill cave 0,0 100,10") == ""
    scene()
  })
}

// What a command prints. It has to succeed.
fn output(arguments: Str, input: Str = "") -> Text {
  result = run_command(arguments, input: input)
  expect result.exit_code == 0 and result.stderr == ""
  result.stdout
}

fn refusal(exit_code: Int, message: Str) -> CommandResult {
  CommandResult { exit_code, stderr: "ground: {message}\n" }
}

test "ground is filled and carved, and points and rays see it" with scenarios {
  with_cave(() => {
    expect output("carve cave 40,10 50,3 60,10") == ""
    expect output("point cave 50,2") == "solid\n"
    expect output("point cave 50,5") == "empty\n"
    expect output("point cave -1,-1") == "empty\n"
    expect output("ray cave 45,50 45,49") == "hit 45,13/2\n"
    expect output("ray cave -9,5 0,5") == "hit 0,5\n"
    expect output("ray cave 45,50 45,51") == "miss\n"
  })
}

test "a hit is exact at the edge of the range" with scenarios {
  with_cave(() => {
    expect output("fill cave -1000000000,-1000000000 1000000000,-999999999 0,-1") == ""
    expect output("ray cave 7,-1000000000 8,1000000000")
      == "hit 28000000001000000000/3999999999999999999,-3999999997999999985000000000/3999999999999999999\n"
  })
}

test "a request that makes no sense is refused" with scenarios {
  with_cave(() => {
    for position in ["1", "1,", "1,2,3", "1.5,2", "0,1000000001", "-1000000001,0"] {
      expect run_command("point cave {position}") == refusal(2, "{BadRequest.bad_position.message}")
    }

    expect run_command("fill cave 1,1") == refusal(2, "{BadRequest.too_few_corners.message}")
    expect run_command("ray cave 1,1 1,1") == refusal(2, "{BadRequest.not_two_positions.message}")
    expect run_command("fill cave 0,0 1,1 2,2") == refusal(2, "the shape has no area")
    expect run_command("carve cave 0,0 4,4 4,0 0,4")
      == refusal(2, "the corners don't go once around a convex shape")
    expect run_command("dig cave").exit_code == 2
  })
}

test "a level is never made by accident, or over another" with scenarios {
  with_cave(() => {
    expect run_command("fill cav 0,0 1,1") == refusal(1, "there's no level at cav")
    expect run_command("new cave") == refusal(1, "\"cave\": it already exists")
    expect output("point cave 1,1") == "solid\n"
  })
}

test "a path that ends in a dot means the folder before it" with scenarios {
  ending = each("/.", "/./", "/./.", "//.")
  scenarios.run(main, autostart: false, () => {
    expect output("new cave{ending}") == "" and output("fill cave{ending} 0,0 5,5") == ""
    expect output("copy cave{ending} kept/spare{ending}") == ""
    expect output("batch kept/spare{ending}", "point 1,1\ncarve 0,0 2,2\n") == "solid\n"
    expect output("point kept/spare 1,1") == "empty\n" and output("point cave 1,1") == "solid\n"
    expect output("info cave{ending}") == output("info cave")
    expect output("check cave{ending}") == "ok\n"
    expect run_command("new cave{ending}").exit_code == 1
  })
}

test "a level's file of pages may be a link to another file in its folder" with scenarios {
  folder = each("cave", "cave/.")
  with_cave(() => {
    by_hand(() => {
      io.rename("cave/pages", "cave/monday")
      file_details.make_symlink("monday", "cave/pages")
    })

    expect output("carve {folder} 0,0 5,5") == "" and output("point {folder} 1,1") == "empty\n"
    expect names_in("cave") == ["monday", "pages"]
  })
}

test "a new level doesn't destroy a file that's in its way" with scenarios {
  name = each("journal", "pages")
  scenarios.run(main, autostart: false, () => {
    write_file("notes/{name}", "Dear diary")
    outcome = run_command("new notes")
    expect read_file_bytes("notes/{name}") == "Dear diary".bytes
    in_the_way = if name == "pages" { "notes" } else { "notes/journal" }
    expect outcome == refusal(1, "\"{in_the_way}\": it already exists")
  })
}

test "a batch answers each query in turn" with scenarios {
  with_cave(() => {
    script = "point 5,5\r\n\n# Dig a pit.\ncarve 2,2 8,10  # here\npoint 5,5\nray 5,20 5,19"
    expect output("batch cave", script) == "solid\nempty\nhit 5,2\n"
    expect output("point cave 5,5") == "empty\n"
    expect output("batch cave", "") == ""
  })
}

test "a batch with a bad line changes nothing" with scenarios {
  with_cave(() => {
    expect run_command("batch cave", input: "carve 0,0 9,9\n\nfill 0,0 0,5\n")
      == refusal(2, "line 3: the shape has no area")
    expect run_command("batch cave", input: "carve 0,0 9,9\ndig 1,1\n")
      == refusal(2, "line 2: a line starts with fill, carve, point, ray or outline")
    expect run_command("batch cave", input: "point 1,1 2,2\n")
      == refusal(2, "line 1: a point needs one position")
    expect output("point cave 5,5") == "solid\n"
  })
}

test "a line that goes on after a carriage return is a bad line, even in a comment" with scenarios {
  problem = "a carriage return can only have white space after it on its line"
  with_new_cave(() => {
    expect run_command("batch cave", input: "# floor\rfill 0,0 5,5\rpoint 1,1\r")
      == refusal(2, "line 1: {problem}")
    hidden_carve = "fill 0,0 9,9\r\nfill 20,0 25,5 # ledge\rcarve 0,0 2,2\n"
    expect run_command("batch cave", input: hidden_carve) == refusal(2, "line 2: {problem}")
    expect run_command("batch cave", input: "fill 0,0\r5,5\n") == refusal(2, "line 1: {problem}")

    script = "point 1,1\r\npoint 21,1\r\n# floor\r\nfill 0,0 5,5\r \r\npoint 1,1\r"
    expect output("batch cave", script) == "empty\nempty\nsolid\n"
  })
}

test "a stamp isn't made if its editor died while sending it" with scenarios {
  with_cave(() => {
    // The last corner of this square never came, and the rest make a triangle.
    outcome = run_command("batch cave", input: "carve 0,0 9,0 9,9")
    expect output("point cave 8,1") == "solid\n"
    expect outcome
      == refusal(2, "line 1: a stamp needs a newline, to show that it wasn't cut short")
  })
}

test "an outline in a batch sees the stamps before it, and none after" with scenarios {
  with_new_cave(() => {
    script = """
      outline 30,-5 45,50
      fill 0,0 100,10
      carve 40,10 50,3 60,10
      point 50,2
      outline 30,-5 45,50
      ray 45,50 45,49

      """
    expect output("batch cave", script) == """
      end
      solid
      piece 30,0 45,0 45,13/2 40,10 30,10
      end
      hit 45,13/2

      """
    expect output("outline cave 150,-10 -10,20")
      == "piece 0,0 100,0 100,10 60,10 50,3 40,10 0,10\nend\n"
  })
}

test "ground is closed along a window's edge, and gives nothing if it only touches" with scenarios {
  with_cave(() => {
    expect output("carve cave 40,10 50,3 60,10") == ""
    script = """
      outline 15,8 20,2 10,2
      outline 0,10 30,20
      outline -5,-5 0,5
      outline 86,-4 106,2 94,13
      outline 45,5 55,20

      """
    expect output("batch cave", script) == """
      piece 10,2 20,2 15,8
      end
      end
      end
      piece 1494/17,0 298/3,0 100,1/5 100,15/2 1070/11,10 1574/17,10
      end
      piece 45,5 330/7,5 45,13/2
      piece 370/7,5 55,5 55,13/2
      end

      """
  })
}

test "an outline has holes and islands, and no seams" with scenarios {
  with_cave(() => {
    script = """
      fill 200,0 220,0 220,20
      fill 200,0 220,20 200,20
      outline 200,0 230,30
      carve 216,5 218,7
      carve 202,2 214,18
      fill 204,4 212,12
      carve 206,6 208,8
      outline 200,0 230,30

      """
    expect output("batch cave", script) == """
      piece 200,0 220,0 220,20 200,20
      end
      piece 200,0 220,0 220,20 200,20
      hole 202,2 202,18 214,18 214,2
      hole 216,5 216,7 218,7 218,5
      piece 204,4 212,4 212,12 204,12
      hole 206,6 206,8 208,8 208,6
      end

      """
  })
}

test "loops that meet at single points are kept apart" with scenarios {
  with_cave(() => {
    script = """
      fill 300,0 304,-4 304,-1
      fill 300,0 304,1 304,4
      outline 299,-9 305,9
      fill 310,0 320,10
      carve 315,0 318,3 315,6 312,3
      outline 309,-9 329,19
      carve 315,6 317,8 313,8
      outline 309,-9 329,19
      carve 313,8 317,8 315,10
      outline 309,-9 329,19

      """
    expect output("batch cave", script) == """
      piece 300,0 304,-4 304,-1
      piece 300,0 304,1 304,4
      end
      piece 310,0 320,0 320,10 310,10
      hole 312,3 315,6 318,3 315,0
      end
      piece 310,0 320,0 320,10 310,10
      hole 312,3 315,6 318,3 315,0
      hole 313,8 317,8 315,6
      end
      piece 310,0 315,0 312,3 315,6 313,8 315,10 310,10
      piece 315,0 320,0 320,10 315,10 317,8 315,6 318,3
      end

      """
  })
}

test "an outline is exact over the whole range" with scenarios {
  with_cave(() => {
    script = """
      fill -1000000000,-1000000000 1000000000,1000000000
      outline -1000000000,-1000000000 1000000000,1000000000
      carve -1000000000,-1000000000 1000000000,-1000000000 1000000000,999999999
      carve -999999999,1000000000 1000000000,-999999997 1000000000,1000000000
      outline -1000000000,-1000000000 1000000000,1000000000

      """
    expect output("batch cave", script) == """
      piece -1000000000,-1000000000 1000000000,-1000000000 1000000000,1000000000 -1000000000,1000000000
      end
      piece -1000000000,-1000000000 9999999993000000000/7999999990000000001,5999999993000000003/7999999990000000001 -999999999,1000000000 -1000000000,1000000000
      end

      """
  })
}

test "a window is refused if a stamp would be" with scenarios {
  with_cave(() => {
    for corners in ["0,0 10,0 5,2 10,10 0,10", "0,0 0,5", "0,0 1,1 2,2", "0,0 1,1000000001"] {
      outcome = run_command("outline cave {corners}")
      expect outcome.exit_code == 2 and outcome == run_command("fill cave {corners}")
    }

    expect run_command("outline cave 1,1") == refusal(2, "{BadRequest.no_window.message}")
    expect run_command("batch cave", input: "outline 0,0 9,9\noutline\n")
      == refusal(2, "line 2: {BadRequest.no_window.message}")
  })
}

test "an outline changes nothing, and needs no newline" with scenarios {
  with_cave(() => {
    before = cave_pages()
    expect output("batch cave", "outline 5,5 20,20") == "piece 5,5 20,5 20,10 5,10\nend\n"
    expect cave_pages() == before and read_file_bytes("cave/journal") is none
  })
}

fn stamp_command(stamp: Stamp, folder: Str) -> Text {
  corners = stamp.corners.map(corner => "{corner.x},{corner.y}").join(" ")
  "{if stamp.ground == :solid { "fill" } else { "carve" }} {folder} {corners}"
}

test "the command matches the model" (seed: u64) with scenarios {
  var rng = random.new(seed), queries = "", expected = ""
  stamps = model.random_stamps(edit rng, 5, reach: 4, size: 3)
  for x in -4..=4 {
    for y in -4..=4 {
      queries.add("point {x},{y}\n")
      expected.add("{model.ground_at(stamps, model.at(x, y).point())}\n")
    }
  }

  scenarios.run(main, autostart: false, () => {
    expect output("new level") == ""
    for stamp in stamps { expect output(stamp_command(stamp, "level")) == "" }
    expect output("batch level", queries) == expected
  })
}

test "info counts what the level has" with scenarios {
  with_cave(() => {
    expect output("info cave")
      == "stamps 1\nlines 4\nheight 4\nrebuilds-kept 0\nrebuilds-discarded 0\npages 2\nfree-pages 0\n"
        + "page-depth 1\n"
    expect output("check cave") == "ok\n"
  })
}

const sample_queries: List<Text> = ["point cave 1,1", "ray cave 0,0 1,1", "outline cave 0,0 1,1"]

test "damage is reported by every command, and isn't written over" with scenarios {
  number = each(0, 1)
  with_cave(() => {
    var pages = read_file_bytes("cave/pages") else panic("the level has its file")
    pages[number * page.size + 9] ^= 1
    write_file("cave/pages", pages)
    for command in sample_queries + ["check cave", "copy cave spare", "carve cave 1,1 2,2"] {
      expect run_command(command) == refusal(3, "page {number} is damaged")
    }

    expect read_file_bytes("cave/pages") == pages
    write_file("cave/pages", pages[..number * page.size + 100])
    expect run_command("check cave") == refusal(3, "page {number} is missing")
  })
}

fn cave_pages() -> List<u8> {
  read_file_bytes("cave/pages") else panic("the level has its file")
}

// Puts back one page of an earlier copy of the file.
fn restore_page(number: Int, earlier: [u8]) {
  var pages = cave_pages()
  start = number * page.size
  pages[start..start + page.size].copy_from(earlier[start..start + page.size])
  write_file("cave/pages", pages)
}

fn expect_damage(message: Str) {
  damaged = cave_pages()
  for command in sample_queries + ["check cave", "info cave", "copy cave spare"] {
    expect run_command(command) == refusal(3, message)
  }

  expect run_command("carve cave 1,1 2,2") == refusal(3, message) and cave_pages() == damaged
}

test "a page that's an older version of itself is reported" with scenarios {
  number = each(0, 1)
  with_cave(() => {
    earlier = cave_pages()
    expect output("carve cave 0,0 100,10") == "" and output("fill cave 20,20 29,29") == ""
    restore_page(number, earlier)
    expect_damage("page 1 is damaged")
  })
}

test "the header of a new level can't hide the stamps that came after it" with scenarios {
  scenarios.run(main, autostart: false, () => {
    expect output("new cave") == ""
    earlier = cave_pages()
    expect output("fill cave 0,0 9,9") == ""
    restore_page(0, earlier)
    expect_damage("a page is unaccounted for, or is used twice")
  })
}

// Posts that stand on the floor and reach far to its right.
fn posts(from: Int, to: Int) -> Text {
  List
    .filled_by(to - from, i => "fill {3 * (from + i)},10 {3 * (from + i) + 2},{20 + i}\n")
    .join("")
}

// The same level with enough posts to take up several pages.
fn with_large_cave(scene: fn()) {
  with_cave(() => {
    expect output("batch cave", posts(0, 400)) == ""
    expect not output("info cave").contains("\npages 2\n")
    scene()
  })
}

test "an older header is reported, though the pages below its root have only been freed"
    with scenarios {
  with_large_cave(() => {
    earlier = cave_pages()
    expect output("carve cave -9,-9 9999,999") == ""
    restore_page(0, earlier)
    expect_damage("page 1 is damaged")
  })
}

test "an outline that meets damage prints nothing, and one that's far from it is whole"
    with scenarios {
  with_large_cave(() => {
    sound = cave_pages()
    page_count = sound.size / page.size
    near = output("outline cave 0,0 4,99")
    both = "outline 0,0 4,99\noutline -9,-9 9999,999\n"
    var answered = 0
    for number in 1..page_count {
      var pages = copy sound
      pages[number * page.size + 9] ^= 1
      write_file("cave/pages", pages)
      damage = refusal(3, "page {number} is damaged")
      expect run_command("batch cave", input: both) == damage
      outcome = run_command("outline cave 0,0 4,99")
      if outcome != damage {
        expect outcome == CommandResult { exit_code: 0, stdout: near }
        answered += 1
      }
    }

    // Only the root's page and one below it lead to the small window.
    expect answered > 0 and answered >= page_count - 3
  })
}

// Between them, these would show a stamp that had reached only some of its pages.
const readings: List<Text> = [
  "check cave",
  "ray cave 1,999 1,0",
  "ray cave 1195,999 1195,0",
  "point cave 1501,15",
]

table Change     | arguments: Str              | new_posts: Int {
  across_pages   | "carve cave 0,15 1200,999"  | 0
  frees_pages    | "carve cave -9,-9 1100,999" | 0
  grows_the_file | "batch cave"                | 300
}

test "whatever fails, a stamp appears whole or not at all" with scenarios {
  set_time_limit(300s)
  change = each(Change.all)
  input = posts(400, 400 + change.new_posts)
  with_large_cave(() => check_all_or_nothing(change.arguments, input, reads: readings))
}

test "whatever fails, a new level is whole or missing" with scenarios {
  scenarios.run(main, autostart: false, () => check_all_or_nothing("new cave", reads: [
    "check cave",
  ]))
}

table Concurrent | arguments: Str {
  fill           | "fill cave 40,0 60,30"
  carve          | "carve cave 45,5 55,50"
  ray            | "ray cave 50,99 50,0"
  outline        | "outline cave 0,0 99,99"
  check          | "check cave"
}

test "two commands at once act as if one ran after the other" with scenarios {
  set_time_limit(120s)
  (first, second) = (each(Concurrent.all), each(Concurrent.all))
  with_cave(() => check_concurrent(first.arguments, second.arguments, reads: [
    "info cave",
    "ray cave 50,99 50,0",
  ]))
}

test "a copy and its original are stamped apart" with scenarios {
  with_new_cave(() => {
    expect output("batch cave", "fill 0,0 100,10\ncarve 40,10 50,3 60,10\ncarve 10,2 20,6\n") == ""
    expect output("copy cave kept/monday") == ""
    outline = "outline -10,-10 110,20\n"
    carved = "empty\npiece 0,0 30,0 30,10 0,10\nhole 10,2 10,6 20,6 20,2\nend\n"
    expect output("batch cave", "carve 30,0 100,10\npoint 50,2\n{outline}") == carved

    script = "point 50,2\nray 45,50 45,49\n{outline}fill 10,2 20,6\npoint 15,4\n"
    expect output("batch kept/monday", script) == """
      solid
      hit 45,13/2
      piece 0,0 100,0 100,10 60,10 50,3 40,10 0,10
      hole 10,2 10,6 20,6 20,2
      end
      solid

      """
    expect run_command("copy kept/monday cave") == refusal(1, "\"cave\": it already exists")
    expect output("batch cave", "point 15,4\n{outline}") == carved
  })
}

// The names in a folder, or none if it's missing.
fn names_in(folder: Path) -> List<Text>? {
  scenarios.main_host()
    .run_function(() => if io.exists(folder) { io.list_names(folder) } else { none })
}

test "a copy is the file of pages alone, and other files stay where they are" with scenarios {
  with_large_cave(() => {
    expect output("carve cave -9,-9 1100,999") == ""  // Free pages are copied too.
    write_file("cave/notes.txt", "Dig here")
    write_file("spare/map.txt", "North")
    before = cave_pages()
    expect output("copy cave spare") == ""
    expect read_file_bytes("spare/pages") == before and cave_pages() == before
    expect names_in("cave") == ["notes.txt", "pages"] and names_in("spare") == ["map.txt", "pages"]
    expect read_file_bytes("spare/map.txt") == "North".bytes
  })
}

test "a copy can be copied in its turn, and its counts carry on" with scenarios {
  with_new_cave(() => {
    expect output("batch cave", posts(0, each(0, 400))) == ""
    expect output("copy cave spare") == "" and output("copy spare cave/inner") == ""
    expect output("batch cave", posts(400, 500)) == ""
    expect output("batch cave/inner", posts(400, 500)) == ""
    expect output("info cave/inner") == output("info cave") and output("check cave/inner") == "ok\n"
  })
}

test "a copy is refused wherever a new level would be, and in the same words" with scenarios {
  with_cave(() => {
    expect output("new other") == ""
    for path in ["diary/journal", "book/pages", "file"] { write_file(path, "Dear diary") }
    before = (cave_pages(), read_file_bytes("other/pages"))
    for folder in ["cave", "./cave/", "other", "diary", "book", "file", "file/a", "cave/pages"] {
      outcome = run_command("copy cave {folder}")
      expect outcome.exit_code == 1 and outcome == run_command("new {folder}")
    }

    expect (cave_pages(), read_file_bytes("other/pages")) == before
    expect names_in("diary") == ["journal"] and read_file_bytes("book/pages") == "Dear diary".bytes
  })
}

test "no folder is made for a copy of a level that's missing or damaged" with scenarios {
  with_cave(() => {
    expect run_command("copy nowhere other") == refusal(1, "there's no level at nowhere")
    expect run_command("copy nowhere nowhere") == refusal(1, "there's no level at nowhere")
    write_file("cave/journal", "Dear diary")
    expect run_command("copy cave other") == refusal(3, "{Damage.bad_journal}")
    expect names_in("other") is none and names_in("nowhere") is none
  })
}

test "a copy can't take the name of its original's journal" with scenarios {
  folder = each("cave/journal", "./cave/journal/monday")
  with_cave(() => {
    expect run_command("copy cave {folder}") == journal_refusal(folder)
    expect names_in("cave") == ["pages"] and output("point cave 1,1") == "solid\n"
    expect output("copy cave cave/journals") == ""
    expect run_command("copy cave journal/monday") == journal_refusal("journal/monday")
  })
}

fn journal_refusal(folder: Str) -> CommandResult {
  refusal(1, "can't make a level at {folder}: the name \"journal\" is kept for a level's own file")
}

test "a new level can't take the name of another level's journal" with scenarios {
  (command, folder) = (each("new", "copy cave"), each("other/journal", "other/journal/deep"))
  with_cave(() => {
    expect output("new other") == ""
    outcome = run_command("{command} {folder}")
    expect output("point other 1,1") == "empty\n" and names_in("other") == ["pages"]
    expect outcome == journal_refusal(folder)
  })
}

// Runs `f` as a person at the machine would, with no regard for the levels' locks.
fn by_hand<E>(f: fn() fails E) {
  scenarios.main_host().run_function(() => f() catch _ { panic("by hand") })
}

fn all_paths() -> List<Text> {
  scenarios.main_host().run_function(() => io.walk(".", _ => true).map(entry => copy entry.name))
}

test "wherever a level is made, the others still work" (seed: u64) with scenarios {
  var rng = random.new(seed)
  names = ["cave", "other", "journal", "journals", "pages", "to_other", "to_journal"]
  parts = List.filled_by(1 + rng.below(3), _ => copy names[rng.below(names.size)])
  (command, folder) = (["new", "copy cave"][rng.below(2)], parts.join("/"))
  with_cave(() => {
    expect output("new other") == "" and output("new cave/other") == ""
    by_hand(() => {
      file_details.make_symlink("other", "to_other")
      file_details.make_symlink("other/journal", "to_journal")
    })

    before = all_paths()
    outcome = run_command("{command} {folder}")
    if outcome.exit_code != 0 { expect outcome.exit_code == 1 and all_paths() == before }
    for level in ["cave", "other", "cave/other"] {
      expect output("batch {level}", "fill -9,-9 0,0\npoint -1,-1\n") == "solid\n"
    }

    expect (outcome == journal_refusal(folder)) == parts.has("journal")
  })
}

test "a level that's already below a folder called journal works as any other" with scenarios {
  with_cave(() => {
    write_file("journal/old/pages", cave_pages())
    expect output("carve journal/old 0,0 5,5") == "" and output("copy journal/old spare") == ""
    expect output("batch spare", "point 1,1\npoint 6,6\n") == "empty\nsolid\n"
  })
}

test "whatever fails, a copy is whole or missing, and its original is as it was" with scenarios {
  with_cave(() => check_all_or_nothing("copy cave kept/spare", reads: [
    "check kept/spare",
    "outline kept/spare 0,0 99,99",
    "check cave",
    "info cave",
  ]))
}

table Rival      | arguments: Str {
  stamp_original | "carve cave 45,5 55,50"
  stamp_copy     | "carve spare 45,5 55,50"
  make_level     | "new spare"
  copy_another   | "copy other spare"
  copy_the_copy  | "copy spare cave"
}

test "a copy and another command at once act as if one ran after the other" with scenarios {
  set_time_limit(120s)
  (copying, rival) = ("copy cave spare", each(Rival.all).arguments)
  (first, second) = each((copying, rival), (rival, copying))
  with_cave(() => {
    expect output("new other") == "" and output("fill other 1,1 2,2") == ""
    check_concurrent(first, second, reads: [
      "check spare",
      "outline spare 0,0 99,99",
      "outline cave 0,0 99,99",
    ])
  })
}

test "two copies that go opposite ways don't wait for each other" with scenarios {
  with_cave(() => {
    expect output("new other") == ""
    check_concurrent("copy cave other", "copy other cave", reads: ["info cave", "info other"])
  })
}

fn set_free_bytes(count: Int) {
  scenarios.main_host().edit_disk(disk => { disk.free_bytes = count })
}

// `cave` is empty, and `current` is a link to it. `hill` has a stamp that only reached its journal.
fn with_cave_and_hill(scene: fn()) {
  with_new_cave(() => {
    by_hand(() => file_details.make_symlink("cave", "current"))
    expect output("new hill") == ""
    set_free_bytes(2 * page.size + 500)
    expect run_command("fill hill -9,-9 -5,-5").stderr.contains("only in the journal")
    set_free_bytes(1 << 30)
    scene()
  })
}

// Ways to make `current` lead to another level, and the folders that the two are in afterward.
table Switch | own: Str | other: Str {
  link       | "cave"   | "hill"
  folders    | "moved"  | "cave"
}

fn Switch.make(self) {
  by_hand(() => match self {
    :link => {
      io.remove("current")
      file_details.make_symlink("hill", "current")
    }
    :folders => {
      io.rename("cave", "moved")
      io.rename("hill", "cave")
    }
  })
}

fn level_files(folder: Str) -> (List<u8>?, List<u8>?) {
  (read_file_bytes("{folder}/pages"), read_file_bytes("{folder}/journal"))
}

fn outcome_of(process: scenarios.HostProcess) -> CommandResult {
  exit_code = process.wait_for_exit(1m) else panic("the command ends")
  CommandResult { exit_code, stdout: process.stdout(), stderr: process.stderr() }
}

type Mishap = no_mishap | full_disk | kill

// Has `current` filled, and brings on the mishap before each of the batch's file operations in
// turn. `meddle` runs at that moment too, or else while the batch is waiting for its input.
fn meddled_batch(mishap: Mishap, meddle: concurrent fn()) -> CommandResult {
  (operation, is_early) = (each(1..=50), each(false, true))
  batch = scenarios.start_command("batch current")
  scenarios.wait(1s)
  if is_early { meddle() }
  (outcome, paused) = sim.pause_at_file_operation(
    operation,
    1m,
    () => {
      batch.type_text("fill 0,0 5,5\n")
      batch.close_input()
      outcome_of(batch)
    },
    caller => {
      if not is_early { meddle() }
      match mishap {
        :no_mishap => {}
        :full_disk => set_free_bytes(0)
        :kill => sim.kill(caller)
      }
    },
  )

  if operation == 50 { expect paused is none }  // So no operation was left out.
  if paused is none and not is_early { meddle() }
  set_free_bytes(1 << 30)
  outcome
}

test "whenever its path is switched, a stamp changes its own level and no other" with scenarios {
  set_time_limit(120s)
  (switch, mishap) = (each(Switch.all), each(Mishap.all))
  with_cave_and_hill(() => {
    hill = level_files("hill")
    outcome = meddled_batch(mishap, () => switch.make())
    expect level_files(switch.other) == hill
    expect output("check {switch.own}") == "ok\n"
    is_saved = output("point {switch.own} 1,1") == "solid\n"
    match mishap {
      :no_mishap => expect is_saved and outcome == CommandResult {}
      :full_disk => expect outcome.exit_code == if is_saved { 0 } else { 1 }
      :kill => expect is_saved or outcome.exit_code != 0
    }
  })
}

// Runs `meddle` while the command is waiting for its turn at `cave`.
fn meddled_wait(arguments: Str, meddle: fn()) -> CommandResult {
  lock = scenarios.main_host().run_function(() => io.lock("cave/"))
  process = scenarios.start_command(arguments)
  expect process.wait_for_exit(1s) is none
  meddle()
  _ = take lock
  outcome_of(process)
}

const waiting_commands: List<Text> = [
  "fill current 0,0 5,5",
  "point current -7,-7",
  "info current",
  "copy current spare",
]

test "a command that's waiting its turn keeps to its level" with scenarios {
  (switch, command) = (each(Switch.all), each(waiting_commands))
  with_cave_and_hill(() => {
    hill = level_files("hill")
    expect output("new twin") == ""
    expected = run_command(command.replace("current", "twin").replace("spare", "twin/spare"))
    expect meddled_wait(command, () => switch.make()) == expected
    expect level_files(switch.own) == level_files("twin") and level_files(switch.other) == hill
    expect level_files("spare") == level_files("twin/spare")
  })
}

fn replaced() -> CommandResult { refusal(1, "the level at current was removed or replaced") }

test "a copy that's put back during a batch stays as it was put" with scenarios {
  (is_stale, is_whole_folder) = (each(true, false), each(true, false))
  with_cave(() => {
    by_hand(() => file_details.make_symlink("cave", "current"))
    expect output("copy cave kept") == ""
    kept = level_files("kept")
    if is_stale { expect output("carve cave 0,0 5,5") == "" }
    batch = scenarios.start_command("batch current")
    batch.type_text(posts(0, 9))
    scenarios.wait(1s)
    if is_whole_folder {
      by_hand(() => io.remove_tree("cave"))
      expect output("copy kept cave") == ""
    } else {
      by_hand(() => io.rename("kept/pages", "cave/pages"))
    }

    batch.close_input()
    expect outcome_of(batch) == replaced()
    expect level_files("cave") == kept and output("point cave 1,1") == "solid\n"
  })
}

// Ways to put the level `kept` in the place of `cave`.
type PutBack = whole_folder | moved_over | set_aside

// It also leaves the level that was there in `old`: as it was then, unless its file is set aside.
fn PutBack.make(self) {
  by_hand(() => {
    io.make_folders("old")
    if io.exists("cave/journal") { io.copy_file("cave/journal", "old/journal") }
    if self == :set_aside {
      io.rename("cave/pages", "old/pages")
    } else {
      io.copy_file("cave/pages", "old/pages")
    }

    if self == :whole_folder {
      io.remove_tree("cave")
      io.rename("kept", "cave")
    } else {
      io.rename("kept/pages", "cave/pages")
    }
  })
}

test "whenever a copy is put back, a stamp leaves it alone and says what happened" with scenarios {
  set_time_limit(120s)
  (put_back, mishap) = (each(PutBack.all), each(Mishap.all))
  with_cave_and_hill(() => {
    expect output("copy cave kept") == ""
    kept = level_files("kept")
    outcome = meddled_batch(mishap, () => put_back.make())

    // A killed stamp can't take its journal away, so whoever saw one there has to, as README.md
    // says.
    if mishap == :kill and read_file_bytes("old/journal") is not none {
      by_hand(() => io.remove("cave/journal"))
    }

    expect level_files("cave") == kept
    is_saved = output("point old 1,1") == "solid\n"
    expect is_saved or outcome.exit_code != 0
    if mishap == :no_mishap {
      expect outcome == CommandResult {} or outcome == replaced()
      if put_back == :set_aside { expect is_saved == (outcome.exit_code == 0) }
    }
  })
}

test "a command whose level is replaced while it waits its turn says so" with scenarios {
  (put_back, command) = (each(PutBack.all), each(waiting_commands))
  with_cave_and_hill(() => {
    expect output("copy cave kept") == ""
    kept = level_files("kept")
    expect meddled_wait(command, () => put_back.make()) == replaced()
    expect level_files("cave") == kept and level_files("old") == kept and names_in("spare") is none
  })
}

test "a journal that's put back with its pages isn't taken for the stamp's own" with scenarios {
  with_cave_and_hill(() => {
    (empty, hill) = (cave_pages(), level_files("hill"))
    outcome = meddled_batch(each(:no_mishap, :full_disk), () => {
      // This is once the stamp has saved its journal, and before it has written its pages.
      if read_file_bytes("cave/journal") is not none and cave_pages() == empty {
        by_hand(() => {
          io.rename("hill/pages", "cave/pages")
          io.rename("hill/journal", "cave/journal")
        })
      }
    })

    if names_in("hill") == [] { expect outcome == replaced() and level_files("cave") == hill }
  })
}
