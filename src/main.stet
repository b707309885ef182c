// The command that drives the engine. README.md describes it.
import cli
import io
import ./journal
import ./level
import ./page { Damage }
import ./place { Access, NamedJournal, NoLevel, Place, Replaced }
import ./request { BadLine, BadRequest, Request, Verb }
import ./shape { BadShape }

// Carves and fills a level of solid and empty ground. LEVEL is a folder, and a position is X,Y.
type Command =
  | new(level: cli.File)  // make a level that's all empty
  | copy(level: cli.File, new: cli.File)  // make a level in the folder NEW that's a copy of LEVEL
  | fill(level: cli.File, corners: List<Text>)  // make a convex shape solid
  | carve(level: cli.File, corners: List<Text>)  // make a convex shape empty
  | point(level: cli.File, position: Text)  // say whether a point is solid
  | ray(level: cli.File, from: Text, through: Text)  // say where a ray first hits solid ground
  | outline(level: cli.File, corners: List<Text>)  // give the ground in a window, as polygons
  | batch(level: cli.File)  // do those five from standard input, a line each, as one change
  | info(level: cli.File)  // count the stamps, lines, rebuilds and pages
  | check(level: cli.File)  // read the whole level, and report any damage

Command is cli.Cli

const exit_failed: u8 = 1
const exit_bad_request: u8 = 2
const exit_damaged: u8 = 3

// Once a level exists, nothing writes to it but a commit, which goes by way of the journal.
claim never uses files except [
  files.read,
  place.create,
  place.find,
  journal.open,
  journal.PageFile.commit,
]

fn run(command: Command) {
  match command {
    :new(folder) => level.create(folder.path())
    :copy(folder, new_folder) => level.duplicate(folder.path(), new_folder.path())
    :fill(folder, corners) => run_arguments(folder, :fill, corners)
    :carve(folder, corners) => run_arguments(folder, :carve, corners)
    :point(folder, position) => run_arguments(folder, :point, [position])
    :ray(folder, from, through) => run_arguments(folder, :ray, [from, through])
    :outline(folder, corners) => run_arguments(folder, :outline, corners)
    :batch(folder) => run_batch(folder)
    :info(folder) => io.write_stdout(level.open(place.find(folder.path()), :reading).info())
    :check(folder) => {
      level.open(place.find(folder.path()), :reading).check()
      io.write_stdout("ok\n")
    }
  }
}

// Runs the one request that's on the command line.
fn run_arguments(folder: cli.File, verb: Verb, words: [Text]) {
  one = request.parse(verb, words)
  io.write_stdout(apply_all(place.find(folder.path()), [one]))
}

// Runs the requests that are on standard input.
fn run_batch(folder: cli.File) {
  // The input may be slow to come, and it's for the level that's there now. If there's none, a bad
  // line is still reported first.
  found: Place? = place.find(folder.path()) catch _ { none }
  requests = request.parse_lines(io.read_stdin())
  io.write_stdout(apply_all(found else place.find(folder.path()), requests))
}

// The claims don't share this with the code, so that one slip can't change both.
spec fn has_stamp(requests: [Request]) -> Bool { requests.any(one => one is :stamp(_, _)) }

// Applies the requests under one lock, and saves their stamps. It leaves the answers to be printed
// once that lock is released, so that a slow reader holds nobody up.
fn apply_all(take place: Place, requests: [Request]) -> Text {
  // Stamps that succeed have been committed, and all together.
  claim if succeeds and has_stamp(requests) { level.Level.commit returned _ }
  claim level.Level.commit.calls.size <= 1

  // Queries alone change nothing.
  claim if not has_stamp(requests) { level.Level.commit never called }

  // Whoever stamps has the level to themselves.
  claim before journal.open(_, access) { (access == :writing) == has_stamp(requests) }

  access: Access = if requests.any(one => one is :stamp(_, _)) { :writing } else { :reading }
  var opened = level.open(place, access), answers = ""
  for one in requests { opened = one.apply(opened, edit answers) }
  if access == :writing and opened.commit() is :in_journal(problem) {
    io.print_error("ground: saved, but only in the journal until the next stamp: {problem}")
  }

  answers
}

fn main() -> u8 {
  command = cli.read<Command>("ground") catch e { return cli.report(e) }
  run(command) catch e {
    return match e {
      io.Error(_) | NoLevel(_) | Replaced(_) | NamedJournal(_) =>
        io.report(exit_failed, "ground: {e}")
      BadRequest(problem) => io.report(exit_bad_request, "ground: {problem.message}")
      BadShape(problem) => io.report(exit_bad_request, "ground: {problem.message}")
      BadLine(line) => io.report(exit_bad_request, "ground: line {line.number}: {line.problem}")
      Damage(damage) => io.report(exit_damaged, "ground: {damage}")
    }
  }

  0
}
