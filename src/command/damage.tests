// Levels whose files are damaged, or have a page that's out of date.
import server/scenarios { CommandResult, read_file_bytes, run_command, write_file }
import ../main { cave_pages, output, refusal, with_cave, with_large_cave, with_machine }
import ../page

const sample_queries: List<Text> = ["point cave 1,1", "ray cave 0,0 1,1", "outline cave 0,0 1,1"]

// Puts back one page of an earlier copy of the file.
fn restore_page(number: Int, earlier: [u8]) {
  var pages = cave_pages()
  start = number * page.size
  pages[start..start + page.size].copy_from(earlier[start..start + page.size])
  write_file("cave/pages", pages)
}

fn expect_damage(message: Str) {
  damaged = cave_pages()
  for command in sample_queries + ["check cave", "info cave", "copy cave spare"] {
    expect run_command(command) == refusal(3, message)
  }

  expect run_command("carve cave 1,1 2,2") == refusal(3, message) and cave_pages() == damaged
}

test "damage is reported by every command, and isn't written over" with scenarios {
  number = each(0, 1)
  with_cave(() => {
    var pages = read_file_bytes("cave/pages") else panic("the level has its file")
    pages[number * page.size + 9] ^= 1
    write_file("cave/pages", pages)
    for command in sample_queries + ["check cave", "copy cave spare", "carve cave 1,1 2,2"] {
      expect run_command(command) == refusal(3, "page {number} is damaged")
    }

    expect read_file_bytes("cave/pages") == pages
    write_file("cave/pages", pages[..number * page.size + 100])
    expect run_command("check cave") == refusal(3, "page {number} is missing")
  })
}

test "a file of pages that isn't a level's is reported as damage" with scenarios {
  with_machine(() => {
    write_file("torn/pages", "not a level\n")
    expect run_command("point torn 0,0") == refusal(3, "page 0 is missing")
  })
}

test "a page that's an older version of itself is reported" with scenarios {
  number = each(0, 1)
  with_cave(() => {
    earlier = cave_pages()
    expect output("carve cave 0,0 100,10") == "" and output("fill cave 20,20 29,29") == ""
    restore_page(number, earlier)
    expect_damage("page 1 is damaged")
  })
}

test "the header of a new level can't hide the stamps that came after it" with scenarios {
  with_machine(() => {
    expect output("new cave") == ""
    earlier = cave_pages()
    expect output("fill cave 0,0 9,9") == ""
    restore_page(0, earlier)
    expect_damage("a page is unaccounted for, or is used twice")
  })
}

test "an older header is reported, though the pages below its root have only been freed"
    with scenarios {
  with_large_cave(() => {
    earlier = cave_pages()
    expect output("carve cave -9,-9 9999,999") == ""
    restore_page(0, earlier)
    expect_damage("page 1 is damaged")
  })
}

test "an outline that meets damage prints nothing, and one that's far from it is whole"
    with scenarios {
  with_large_cave(() => {
    sound = cave_pages()
    page_count = sound.size / page.size
    near = output("outline cave 0,0 4,99")
    both = "outline 0,0 4,99\noutline -9,-9 9999,999\n"
    var answered = 0
    for number in 1..page_count {
      var pages = copy sound
      pages[number * page.size + 9] ^= 1
      write_file("cave/pages", pages)
      damage = refusal(3, "page {number} is damaged")
      expect run_command("batch cave", input: both) == damage
      outcome = run_command("outline cave 0,0 4,99")
      if outcome != damage {
        expect outcome == CommandResult { exit_code: 0, stdout: near }
        answered += 1
      }
    }

    // Only the root's page and one below it lead to the small window.
    expect answered > 0 and answered >= page_count - 3
  })
}
