// Paths and names: where a level is found, and where `new` and `copy` may make one.
import file_details
import io
import random
import server/scenarios { CommandResult, read_file_bytes, run_command, write_file }
import ../main { by_hand, cave_pages, names_in, output, refusal, with_cave, with_machine }

fn journal_refusal(folder: Str) -> CommandResult {
  refusal(1, "can't make a level at {folder}: the name \"journal\" is kept for a level's own file")
}

fn all_paths() -> List<Text> {
  scenarios.main_host().run_function(() => io.walk(".", _ => true).map(entry => copy entry.name))
}

test "a path that ends in a dot means the folder before it" with scenarios {
  ending = each("/.", "/./", "/./.", "//.")
  with_machine(() => {
    expect output("new cave{ending}") == "" and output("fill cave{ending} 0,0 5,5") == ""
    expect output("copy cave{ending} kept/spare{ending}") == ""
    expect output("batch kept/spare{ending}", "point 1,1\ncarve 0,0 2,2\n") == "solid\n"
    expect output("point kept/spare 1,1") == "empty\n" and output("point cave 1,1") == "solid\n"
    expect output("info cave{ending}") == output("info cave")
    expect output("check cave{ending}") == "ok\n"
    expect run_command("new cave{ending}").exit_code == 1
  })
}

test "a level's file of pages may be a symbolic link within its folder" with scenarios {
  folder = each("cave", "cave/.")
  with_cave(() => {
    by_hand(() => {
      io.rename("cave/pages", "cave/monday")
      file_details.make_symlink("monday", "cave/pages")
    })

    expect output("carve {folder} 0,0 5,5") == "" and output("point {folder} 1,1") == "empty\n"
    expect names_in("cave") == ["monday", "pages"]
  })
}

test "two folders that share their pages by a hard link are one level" with scenarios {
  with_cave(() => {
    by_hand(() => {
      io.make_folders("twin")
      file_details.make_hard_link("cave/pages", "twin/pages")
    })

    expect output("carve twin 0,0 5,5") == "" and output("point cave 1,1") == "empty\n"
  })
}

test "a level is never made by accident, or over another" with scenarios {
  with_cave(() => {
    expect run_command("fill cav 0,0 1,1") == refusal(1, "there's no level at cav")
    expect run_command("new cave") == refusal(1, "\"cave\": it already exists")
    expect output("point cave 1,1") == "solid\n"
  })
}

test "a new level doesn't destroy a file that's in its way" with scenarios {
  name = each("journal", "pages")
  with_machine(() => {
    write_file("notes/{name}", "Dear diary")
    outcome = run_command("new notes")
    expect read_file_bytes("notes/{name}") == "Dear diary".bytes
    in_the_way = if name == "pages" { "notes" } else { "notes/journal" }
    expect outcome == refusal(1, "\"{in_the_way}\": it already exists")
  })
}

test "a copy is refused wherever a new level would be, and in the same words" with scenarios {
  with_cave(() => {
    expect output("new other") == ""
    for path in ["diary/journal", "book/pages", "file"] { write_file(path, "Dear diary") }
    before = (cave_pages(), read_file_bytes("other/pages"))
    for folder in ["cave", "./cave/", "other", "diary", "book", "file", "file/a", "cave/pages"] {
      outcome = run_command("copy cave {folder}")
      expect outcome.exit_code == 1 and outcome == run_command("new {folder}")
    }

    expect (cave_pages(), read_file_bytes("other/pages")) == before
    expect names_in("diary") == ["journal"] and read_file_bytes("book/pages") == "Dear diary".bytes
  })
}

test "a new level can't take the name of another level's journal" with scenarios {
  (command, folder) = (each("new", "copy cave"), each("other/journal", "other/journal/deep"))
  with_cave(() => {
    expect output("new other") == ""
    outcome = run_command("{command} {folder}")
    expect output("point other 1,1") == "empty\n" and names_in("other") == ["pages"]
    expect outcome == journal_refusal(folder)
  })
}

test "a copy can't take the name of its original's journal" with scenarios {
  folder = each("cave/journal", "./cave/journal/monday")
  with_cave(() => {
    expect run_command("copy cave {folder}") == journal_refusal(folder)
    expect names_in("cave") == ["pages"] and output("point cave 1,1") == "solid\n"
    expect output("copy cave cave/journals") == ""
    expect run_command("copy cave journal/monday") == journal_refusal("journal/monday")
  })
}

test "wherever a level is made, the others still work" (seed: u64) with scenarios {
  var rng = random.new(seed)
  names = ["cave", "other", "journal", "journals", "pages", "to_other", "to_journal"]
  parts = List.filled_by(1 + rng.below(3), _ => copy names[rng.below(names.size)])
  (command, folder) = (["new", "copy cave"][rng.below(2)], parts.join("/"))
  with_cave(() => {
    expect output("new other") == "" and output("new cave/other") == ""
    by_hand(() => {
      file_details.make_symlink("other", "to_other")
      file_details.make_symlink("other/journal", "to_journal")
    })

    before = all_paths()
    outcome = run_command("{command} {folder}")
    if outcome.exit_code != 0 { expect outcome.exit_code == 1 and all_paths() == before }
    for level in ["cave", "other", "cave/other"] {
      expect output("batch {level}", "fill -9,-9 0,0\npoint -1,-1\n") == "solid\n"
    }

    expect (outcome == journal_refusal(folder)) == parts.has("journal")
  })
}

test "a level that's already below a folder called journal works as any other" with scenarios {
  with_cave(() => {
    write_file("journal/old/pages", cave_pages())
    expect output("carve journal/old 0,0 5,5") == "" and output("copy journal/old spare") == ""
    expect output("batch spare", "point 1,1\npoint 6,6\n") == "empty\nsolid\n"
  })
}
