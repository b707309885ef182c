// The command that drives the engine. README.md describes it.
import cli
import io
import ./journal
import ./level
import ./page { Damage }
import ./place { NamedJournal, NoLevel, Place, Replaced }
import ./request { BadLine, BadRequest, Request }
import ./shape { BadShape }

// Carves and fills a level of solid and empty ground. LEVEL is a folder, and a position is X,Y.
type Command =
  | new(level: cli.File)  // make a level that's all empty
  | copy(level: cli.File, new: cli.File)  // make a level in the folder NEW that's a copy of LEVEL
  | fill(level: cli.File, corners: List<Text>)  // make a convex shape solid
  | carve(level: cli.File, corners: List<Text>)  // make a convex shape empty
  | point(level: cli.File, position: Text)  // say whether a point is solid
  | ray(level: cli.File, from: Text, through: Text)  // say where a ray first hits solid ground
  | outline(level: cli.File, corners: List<Text>)  // give the ground in a window, as polygons
  | batch(level: cli.File)  // do those five from standard input, a line each, as one change
  | info(level: cli.File)  // count the stamps, lines, rebuilds and pages
  | check(level: cli.File)  // read the whole level, and report any damage

Command is cli.Cli

const exit_failed: u8 = 1
const exit_bad_request: u8 = 2
const exit_damaged: u8 = 3

// Once a level exists, nothing writes to it but a commit, which goes by way of the journal.
claim never uses files except [
  files.read,
  place.create,
  place.find,
  journal.open,
  journal.PageFile.commit,
]

fn run(command: Command) {
  match command {
    :new(folder) => level.create(folder.path())
    :copy(folder, new_folder) => level.duplicate(folder.path(), new_folder.path())
    :fill(folder, corners) => serve_one(folder, request.parse(:fill, corners))
    :carve(folder, corners) => serve_one(folder, request.parse(:carve, corners))
    :point(folder, position) => serve_one(folder, request.parse(:point, [position]))
    :ray(folder, from, through) => serve_one(folder, request.parse(:ray, [from, through]))
    :outline(folder, corners) => serve_one(folder, request.parse(:outline, corners))
    :batch(folder) => serve_batch(folder)
    :info(folder) => io.write_stdout(level.open(place.find(folder.path()), :reading).info())
    :check(folder) => {
      level.open(place.find(folder.path()), :reading).check()
      io.write_stdout("ok\n")
    }
  }
}

fn serve_one(folder: cli.File, one: Request) { serve(place.find(folder.path()), [one]) }

fn serve_batch(folder: cli.File) {
  // The input may be slow to come, and it's for the level that's there now. If there's none, a bad
  // line is still reported first.
  found: Place? = place.find(folder.path()) catch _ { none }
  requests = request.parse_lines(io.read_stdin())
  serve(found else place.find(folder.path()), requests)
}

// The answers are printed once the lock is released, so that a slow reader holds nobody up.
fn serve(take place: Place, requests: [Request]) { io.write_stdout(answer(place, requests)) }

fn answer(take place: Place, requests: [Request]) -> Text {
  // Stamps that succeed have been committed, and all together.
  claim if succeeds and requests.any(one => one is :stamp(_, _)) { level.Level.commit returned _ }
  claim level.Level.commit.calls.size <= 1

  // Queries alone change nothing.
  claim if not requests.any(one => one is :stamp(_, _)) { level.Level.commit never called }

  // Whoever stamps has the level to themselves.
  claim before journal.open(_, access) {
    (access == :writing) == requests.any(one => one is :stamp(_, _))
  }

  has_stamps = requests.any(one => one is :stamp(_, _))
  var opened = level.open(place, if has_stamps { :writing } else { :reading }), answers = ""
  for one in requests { opened = one.apply(opened, edit answers) }
  if has_stamps and opened.commit() is :in_journal(problem) {
    io.print_error("ground: saved, but only in the journal until the next stamp: {problem}")
  }

  answers
}

fn main() -> u8 {
  command = cli.read<Command>("ground") catch e { return cli.report(e) }
  run(command) catch e {
    return match e {
      io.Error(_) | NoLevel(_) | Replaced(_) | NamedJournal(_) =>
        io.report(exit_failed, "ground: {e}")
      BadRequest(problem) => io.report(exit_bad_request, "ground: {problem.message}")
      BadShape(problem) => io.report(exit_bad_request, "ground: {problem.message}")
      BadLine(line) => io.report(exit_bad_request, "ground: line {line.number}: {line.problem}")
      Damage(damage) => io.report(exit_damaged, "ground: {damage}")
    }
  }

  0
}
