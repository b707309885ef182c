// Levels that are moved, switched or replaced while a command is waiting or working.
import file_details
import io
import sim
import server/scenarios { CommandResult, read_file_bytes, run_command }
import ../journal { room_for_journal_only }
import ../main { by_hand, cave_pages, names_in, output, posts, refusal, with_cave, with_new_cave }

fn set_free_bytes(count: Int) {
  scenarios.main_host().edit_disk(disk => { disk.free_bytes = count })
}

fn pages_and_journal(folder: Str) -> (List<u8>?, List<u8>?) {
  (read_file_bytes("{folder}/pages"), read_file_bytes("{folder}/journal"))
}

fn outcome_of(process: scenarios.HostProcess) -> CommandResult {
  exit_code = process.wait_for_exit(1m) else panic("the command ends")
  CommandResult { exit_code, stdout: process.stdout(), stderr: process.stderr() }
}

fn replaced() -> CommandResult { refusal(1, "the level at current was removed or replaced") }

// `cave` is empty, and `current` is a symbolic link to it. `hill` has a stamp that only reached its
// journal.
fn with_cave_and_hill(scene: fn()) {
  with_new_cave(() => {
    by_hand(() => file_details.make_symlink("cave", "current"))
    expect output("new hill") == ""
    set_free_bytes(room_for_journal_only(pages: 2))
    expect run_command("fill hill -9,-9 -5,-5").stderr.contains("only in the journal")
    set_free_bytes(1 << 30)
    scene()
  })
}

// Ways to make `current` lead to another level, and the folders that the two are in afterward.
table Switch | own: Str | other: Str {
  symlink    | "cave"   | "hill"
  folders    | "moved"  | "cave"
}

fn Switch.make(self) {
  by_hand(() => match self {
    :symlink => {
      io.remove("current")
      file_details.make_symlink("hill", "current")
    }
    :folders => {
      io.rename("cave", "moved")
      io.rename("hill", "cave")
    }
  })
}

// Ways to put the level `kept` in the place of `cave`.
type PutBack = copy_command | whole_folder | moved_over | set_aside

// It also leaves the level that was there in `old`: as it was then, unless its file is set aside.
fn PutBack.make(self) {
  by_hand(() => {
    io.make_folders("old")
    if io.exists("cave/journal") { io.copy_file("cave/journal", "old/journal") }
    if self == :set_aside {
      io.rename("cave/pages", "old/pages")
    } else {
      io.copy_file("cave/pages", "old/pages")
    }

    match self {
      :copy_command => io.remove_tree("cave")
      :whole_folder => {
        io.remove_tree("cave")
        io.rename("kept", "cave")
      }
      :moved_over | :set_aside => io.rename("kept/pages", "cave/pages")
    }
  })

  if self == :copy_command { expect output("copy kept cave") == "" }
}

type Mishap = no_mishap | full_disk | kill

// Has `current` filled, and brings on the mishap before each of the batch's file operations in
// turn. `meddle` runs at that moment too, or else while the batch is waiting for its input.
fn meddled_batch(mishap: Mishap, meddle: concurrent fn()) -> CommandResult {
  (operation, is_early) = (each(1..=50), each(false, true))
  batch = scenarios.start_command("batch current")
  scenarios.wait(1s)
  if is_early { meddle() }
  (outcome, paused) = sim.pause_at_file_operation(
    operation,
    1m,
    () => {
      batch.type_text("fill 0,0 5,5\n")
      batch.close_input()
      outcome_of(batch)
    },
    caller => {
      if not is_early { meddle() }
      match mishap {
        :no_mishap => {}
        :full_disk => set_free_bytes(0)
        :kill => sim.kill(caller)
      }
    },
  )

  if operation == 50 { expect paused is none }  // So no operation was left out.
  if paused is none and not is_early { meddle() }
  set_free_bytes(1 << 30)
  outcome
}

// Runs `meddle` while the command is waiting for its turn at `cave`.
fn meddled_wait(arguments: Str, meddle: fn()) -> CommandResult {
  lock = scenarios.main_host().run_function(() => io.lock("cave/"))
  process = scenarios.start_command(arguments)
  expect process.wait_for_exit(1s) is none
  meddle()
  _ = take lock
  outcome_of(process)
}

const waiting_commands: List<Text> = [
  "fill current 0,0 5,5",
  "point current -7,-7",
  "info current",
  "copy current spare",
]

test "whenever its path is switched, a stamp changes its own level and no other" with scenarios {
  set_time_limit(120s)
  (switch, mishap) = (each(Switch.all), each(Mishap.all))
  with_cave_and_hill(() => {
    hill = pages_and_journal("hill")
    outcome = meddled_batch(mishap, () => switch.make())
    expect pages_and_journal(switch.other) == hill
    expect output("check {switch.own}") == "ok\n"
    is_saved = output("point {switch.own} 1,1") == "solid\n"
    match mishap {
      :no_mishap => expect is_saved and outcome == CommandResult {}
      :full_disk => expect outcome.exit_code == if is_saved { 0 } else { 1 }
      :kill => expect is_saved or outcome.exit_code != 0
    }
  })
}

test "a command that's waiting its turn keeps to its level" with scenarios {
  (switch, command) = (each(Switch.all), each(waiting_commands))
  with_cave_and_hill(() => {
    hill = pages_and_journal("hill")
    expect output("new twin") == ""
    expected = run_command(command.replace("current", "twin").replace("spare", "twin/spare"))
    expect meddled_wait(command, () => switch.make()) == expected
    expect pages_and_journal(switch.own) == pages_and_journal("twin")
      and pages_and_journal(switch.other) == hill
    expect pages_and_journal("spare") == pages_and_journal("twin/spare")
  })
}

test "a copy that's put back during a batch stays as it was put" with scenarios {
  (is_stale, put_back) = (each(true, false), each(PutBack.all))
  with_cave(() => {
    by_hand(() => file_details.make_symlink("cave", "current"))
    expect output("copy cave kept") == ""
    kept = pages_and_journal("kept")
    if is_stale { expect output("carve cave 0,0 5,5") == "" }
    batch = scenarios.start_command("batch current")
    batch.type_text(posts(0, 9))
    scenarios.wait(1s)
    put_back.make()
    batch.close_input()
    expect outcome_of(batch) == replaced()
    expect pages_and_journal("cave") == kept and output("point cave 1,1") == "solid\n"
  })
}

test "whenever a copy is put back, a stamp leaves it alone and says what happened" with scenarios {
  set_time_limit(120s)
  (put_back, mishap) = (each(PutBack.all), each(Mishap.all))
  with_cave_and_hill(() => {
    expect output("copy cave kept") == ""
    kept = pages_and_journal("kept")
    outcome = meddled_batch(mishap, () => put_back.make())

    // A killed stamp can't take its journal away, so whoever saw one there has to, as README.md
    // says.
    if mishap == :kill and read_file_bytes("old/journal") is not none {
      by_hand(() => io.remove("cave/journal"))
    }

    expect pages_and_journal("cave") == kept
    is_saved = output("point old 1,1") == "solid\n"
    expect is_saved or outcome.exit_code != 0
    if mishap == :no_mishap {
      expect outcome == CommandResult {} or outcome == replaced()
      if put_back == :set_aside { expect is_saved == (outcome.exit_code == 0) }
    }
  })
}

test "a command whose level is replaced while it waits its turn says so" with scenarios {
  (put_back, command) = (each(PutBack.all), each(waiting_commands))
  with_cave_and_hill(() => {
    expect output("copy cave kept") == ""
    kept = pages_and_journal("kept")
    expect meddled_wait(command, () => put_back.make()) == replaced()
    expect pages_and_journal("cave") == kept
      and pages_and_journal("old") == kept
      and names_in("spare") is none
  })
}

test "a journal that's put back with its pages isn't taken for the stamp's own" with scenarios {
  with_cave_and_hill(() => {
    (empty, hill) = (cave_pages(), pages_and_journal("hill"))
    outcome = meddled_batch(each(:no_mishap, :full_disk), () => {
      // This is once the stamp has saved its journal, and before it has written its pages.
      if read_file_bytes("cave/journal") is not none and cave_pages() == empty {
        by_hand(() => {
          io.rename("hill/pages", "cave/pages")
          io.rename("hill/journal", "cave/journal")
        })
      }
    })

    if names_in("hill") == [] {
      expect outcome == replaced() and pages_and_journal("cave") == hill
    }
  })
}
