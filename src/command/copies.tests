// What a copy holds, and that it's apart from its original.
import server/scenarios { read_file_bytes, run_command, write_file }
import ../main {
  cave_pages, names_in, output, posts, refusal, with_cave, with_large_cave, with_new_cave,
}
import ../page { Damage }

test "a copy and its original are stamped apart" with scenarios {
  with_new_cave(() => {
    expect output("batch cave", "fill 0,0 100,10\ncarve 40,10 50,3 60,10\ncarve 10,2 20,6\n") == ""
    expect output("copy cave kept/monday") == ""
    outline = "outline -10,-10 110,20\n"
    carved = "empty\npiece 0,0 30,0 30,10 0,10\nhole 10,2 10,6 20,6 20,2\nend\n"
    expect output("batch cave", "carve 30,0 100,10\npoint 50,2\n{outline}") == carved

    script = "point 50,2\nray 45,50 45,49\n{outline}fill 10,2 20,6\npoint 15,4\n"
    expect output("batch kept/monday", script) == """
      solid
      hit 45,13/2
      piece 0,0 100,0 100,10 60,10 50,3 40,10 0,10
      hole 10,2 10,6 20,6 20,2
      end
      solid

      """
    expect run_command("copy kept/monday cave") == refusal(1, "\"cave\": it already exists")
    expect output("batch cave", "point 15,4\n{outline}") == carved
  })
}

test "a copy is the file of pages alone, and other files stay where they are" with scenarios {
  with_large_cave(() => {
    expect output("carve cave -9,-9 1100,999") == ""  // Free pages are copied too.
    write_file("cave/notes.txt", "Dig here")
    write_file("spare/map.txt", "North")
    before = cave_pages()
    expect output("copy cave spare") == ""
    expect read_file_bytes("spare/pages") == before and cave_pages() == before
    expect names_in("cave") == ["notes.txt", "pages"] and names_in("spare") == ["map.txt", "pages"]
    expect read_file_bytes("spare/map.txt") == "North".bytes
  })
}

test "a copy can be copied in its turn, and its counts carry on" with scenarios {
  with_new_cave(() => {
    expect output("batch cave", posts(0, each(0, 400))) == ""
    expect output("copy cave spare") == "" and output("copy spare cave/inner") == ""
    expect output("batch cave", posts(400, 500)) == ""
    expect output("batch cave/inner", posts(400, 500)) == ""
    expect output("info cave/inner") == output("info cave") and output("check cave/inner") == "ok\n"
  })
}

test "no folder is made for a copy of a level that's missing or damaged" with scenarios {
  with_cave(() => {
    expect run_command("copy nowhere other") == refusal(1, "there's no level at nowhere")
    expect run_command("copy nowhere nowhere") == refusal(1, "there's no level at nowhere")
    write_file("cave/journal", "Dear diary")
    expect run_command("copy cave other") == refusal(3, "{Damage.bad_journal}")
    expect names_in("other") is none and names_in("nowhere") is none
  })
}
