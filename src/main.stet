// The command: reads a script, plays it and writes the picture. Only this module touches files.
import cli
import io
import system
import ./memory_map
import ./picture/picture
import ./script { Mistake, Script }
import ./storyboard

// Plays a script under three garbage collectors, side by side, and writes an animated SVG.
// A script has a command on each line: new a b, link a -> b, unlink a -> b, drop a, free a,
// hold a, collect, say WORDS, title WORDS or memory SLOTS. An object takes one slot, unless new
// gives it a size from 1 to 8, as in: new big:3
data Options {
  script: cli.FileOrDash?,  // the script, or else standard input
  out: cli.FileOrDash?,     // save the picture or the map here, and don't print it
  speed: Speed = 1.0,       // play this many times as fast
  step: StepNumber?,        // draw just this step, as a still picture
  map: Bool,                // give each method's memory at the end as text, in place of the picture
} where not (map and step is not none), "--map can't be used with --step"

type StepNumber = Int where it >= 1, "must be 1 or more"
type Speed = F64 where 0.01 <= it <= 100.0, "must be from 0.01 to 100"

Options is cli.Cli { script as "SCRIPT", out as "-o --out FILE" }

fn main() -> u8 {
  options = cli.read<Options>("collectors") catch e { return cli.report(e) }
  run(options) catch failure {
    return match failure {
      Mistake(mistake) => report(1, "line {mistake.line_number}: {mistake.message}")
      Unusable(e) => report(2, e.message)
      io.Error(e) => report(2, "{e}")
    }
  }

  0
}

type Unusable { message: Text }

fn run(options: Options) {
  source = io.reader_or_stdin(options.script?.path()).read_all()
  output = options.out?.path()
  if output is some(path) { refuse_if_script(path, source) }

  parsed = script.parse(source.utf8() else fail Unusable { message: "the script isn't UTF-8 text" })
  contents = if options.map { memory_map.text(parsed) } else { draw(parsed, options) }
  io.save_or_print(output, add => add(contents))
}

fn draw(parsed: Script, options: Options) -> Text {
  scenes = storyboard.play(parsed)
  match options.step {
    none => picture.draw(parsed, scenes, options.speed)
    some(step) if step <= scenes.size => picture.draw_still(parsed, scenes, step - 1)
    some(_) => fail Unusable { message: "--step is past the last step, which is {scenes.size}" }
  }
}

// A script that's piped in has no path to compare, so this goes by what's in the file. It takes two
// checks, since each catches a script that the other misses. Either fails if the file can't be
// read, and so refuses it, since it may be a script.
fn refuse_if_script(path: Path, source: [u8]) {
  existing = io.stat(path) else return
  if existing.kind is not :file or existing.size == 0 { return }

  // The script that's being played may not begin with a command, if that's misspelled or it has
  // only comments so far.
  if existing.size == source.size and io.read(path) == source {
    fail Unusable { message: "--out would overwrite the script" }
  }

  // The file may be some other script, or one that was piped in with more lines after it.
  if begins_as_script(path) {
    fail Unusable { message: "--out would overwrite a file that begins as a script does" }
  }
}

// An old picture may be huge, so this only reads on until it has the first word.
fn begins_as_script(path: Path) -> Bool {
  var file = io.reader(path), wanted = 4096
  loop {
    has_ended = file.fill(wanted) < wanted
    if script.begins_with_command(file.buffered(), has_ended) is some(answer) { return answer }
    wanted *= 2
  }
}

fn report(exit_code: u8, message: Str) -> u8 {
  io.report(exit_code, "collectors: {system.unquoted_line(message)}")
}
