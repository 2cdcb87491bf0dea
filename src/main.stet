// The herald command. It exits with 1 if it refuses its input, with 2 for a wrong command line or
// input that can't be read, and with 3 if its output was lost.
import cli
import io
import system
import ./catalogues { Catalogue }
import ./compressor
import ./formats { Format }
import ./invent
import ./lone_shapes
import ./pictures { Frame, Picture }
import ./proclamation
import ./simple_shields
import ./stack_file
import ./stacks { Layer, Patch, Stack }
import ./tailored_shields
import ./tourney { ShieldCount }
import ./wording

const max_input_mib = 4

// Turns a picture of a shield into a short stack of paint layers, and recites it.
type Command =
  | compress(picture: cli.FileOrDash, Saving)  // find a picture's stack, and save it
  | paint(stack: cli.FileOrDash, Painting)     // repaint a saved stack
  | proclaim(stack: cli.FileOrDash, Reciting)  // recite a saved stack
  | invent(seed: Int, Painting)                // paint a made-up shield
  | tourney(count: ShieldCount)                // compress that many made-up shields, and report

data Saving {
  out: cli.FileOrDash,  // where to save the stack
  bespoke: Bool,        // also use cut cloths, patterns and billets, if they save coats
}

data Painting {
  out: cli.FileOrDash?,  // where to save the picture
  format: Format?,       // by default ppm for a .ppm file, ansi on a terminal, or else letters
}

data Reciting {
  brief: Bool,  // gather like charges that follow one another into one line
}

Command is cli.Cli
Saving is cli.Cli { out as "-o --out FILE" }
Painting is cli.Cli { out as "-o --out FILE", format as "--as" }
Reciting is cli.Cli

// Each has the message for the user.
type Failure = refused(Text) | unusable(Text) | output_lost(Text)

fn main() -> u8 {
  claim if result == 0 { run never failed }
  claim after cli.read<Command> returned command { run(command) called }
  claim never uses files except [files.read, write]
  claim run.calls.size <= 1
  claim never uses Stdout except [run, cli.read, cli.report]

  // A run reads one input at most, and stops just past 4 MiB of it.
  claim before io.Reader.read_all(_, max_bytes) { max_bytes == 4_194_304 }
  claim io.Reader.read_all.calls.size <= 1
  claim never uses Stdin except [io.reader_or_stdin, io.Reader.read_all]
  claim never uses files.read except [io.reader_or_stdin, io.Reader.read_all, io.stat, write]

  command = cli.read<Command>("herald") catch e { return cli.report(e) }
  run(command) catch failure {
    return match failure {
      :refused(message) => report(1, message)
      :unusable(message) => report(2, message)
      :output_lost(message) => report(3, message)
    }
  }

  0
}

fn report(exit_code: u8, message: Str) -> u8 {
  io.report(exit_code, "herald: {system.unquoted_line(message)}")
}

fn run(command: Command) fails Failure {
  claim if succeeds and command is :proclaim(file, reciting) {
    has_proclaimed(file.path(), reciting.brief)
  }

  claim if succeeds and command is :compress(file, saving) {
    compress(file.path(), saving.out.path(), saving.bespoke) returned _
  }

  claim if succeeds and command is :paint(file, painting) {
    paint(file.path(), painting) returned _
  }

  match command {
    :compress(file, saving) => compress(file.path(), saving.out.path(), saving.bespoke)
    :paint(file, painting) => paint(file.path(), painting)
    :proclaim(file, reciting) => proclaim(file.path(), reciting.brief)
    :invent(seed, painting) => {
      check_name(painting)
      write_picture(invent.shield(seed).paint(), painting)
    }
    :tourney(count) => print_lines(tourney.hold(count))
  }
}

fn compress(path: Path?, out: Path?, is_bespoke: Bool) fails Failure {
  // What's saved is a stack that paints the picture in the user's file, and each of its gouttes
  // changes its pixel.
  claim before write(target, saved) {
    target == out and any read(source) returned file {
      source == path and any stack: Stack {
        stack_file.holds(saved, stack)
          and formats.depicts(file, stack.paint())
          and stack.needs_its_patches()
      }
    }
  }

  // If that's a simple shield or a lone shape, the stack has no more coats than it was
  // painted in.
  claim before write(_, saved) {
    stack_file.decode(saved) returns stack and every shield: Stack {
      if (simple_shields.is_simple(shield) or lone_shapes.is_lone(shield))
          and shield.paint() == stack.paint() {
        stack.depth() <= shield.depth()
      }
    }
  }

  // So it has if that's a tailored shield, and bespoke coats were asked for.
  claim before write(_, saved) {
    stack_file.decode(saved) returns stack and every shield: Stack {
      if is_bespoke and tailored_shields.is_tailored(shield) and shield.paint() == stack.paint() {
        stack.depth() <= shield.depth()
      }
    }
  }

  // It's the file that's made without bespoke coats, unless they were asked for and it has fewer.
  claim before write(_, saved) {
    stack_file.decode(saved) returns stack and any compressor.compress(_, _) returned plain {
      plain.stack.paint() == stack.paint()
        and (saved == plain.file or (is_bespoke and stack.depth() < plain.stack.depth()))
    }
  }

  claim before write(target, _) { keep_apart(path, target) returned _ }
  claim if succeeds { write returned _ }
  claim if fails { has_file_trouble() or formats.parse failed }

  keep_apart(path, out)
  picture = read_picture(path)
  catalogue = Catalogue(picture.frame)
  plain = compressor.compress(picture, catalogue)
  if not is_bespoke { return write(out, plain.file) }
  write(out, compressor.with_bespoke_coats(plain, picture, catalogue).file)
}

fn paint(path: Path?, painting: Painting) fails Failure {
  // Nothing is written unless the file decodes. Then letters or a PPM show what its stack paints.
  claim before write(_, output) {
    any read(source) returned file {
      source == path
        and stack_file.decode(file) returns stack
        and (is_for_a_terminal(painting) or formats.depicts(output, stack.paint()))
    }
  }

  claim before write(target, _) {
    target == painting.out?.path() and keep_apart(path, target) returned _
  }

  claim before write(_, _) { check_name(painting) returned _ }
  claim before formats.write(_, format) { painting.format is none or painting.format == format }
  claim if succeeds { write returned _ }
  claim if fails {
    has_file_trouble() or check_name failed or stack_file.decode failed or formats.write failed
  }

  check_name(painting)
  keep_apart(path, painting.out?.path())
  write_picture(read_stack(path).paint(), painting)
}

spec fn is_for_a_terminal(painting: Painting) -> Bool {
  painting.format == :ansi
    or (painting.format is none
      and painting.out?.path() is none
      and Terminal.is_terminal returned true)
}

fn proclaim(path: Path?, is_brief: Bool) fails Failure {
  claim if succeeds { has_proclaimed(path, is_brief) }
  claim before print_proclamation(_, _) { keep_apart(path, none) returned _ }

  // Nothing is recited unless the file decodes.
  claim never uses Stdout except [print_proclamation]
  claim before print_proclamation(stack, _) {
    any read(source) returned file { source == path and stack_file.decode(file) == stack }
  }

  claim if fails {
    has_file_trouble() or stack_file.decode failed or io.with_stdout failed
  }

  keep_apart(path, none)
  print_proclamation(read_stack(path), is_brief)
}

// All that has been printed is the proclamation of the stack in that file.
spec fn has_proclaimed(path: Path?, is_brief: Bool) -> Bool {
  any read(source) returned file {
    source == path
      and stack_file.decode(file) returns stack
      and io.printed() == wording.of_stack(stack, is_brief)
  }
}

spec fn has_file_trouble() -> Bool { keep_apart failed or read failed or write failed }

// Here and below, no path means standard input or output.
fn keep_apart(input: Path?, output: Path?) fails Failure {
  source = stat_of(input, stream: "/dev/stdin") else return
  target = stat_of(output, stream: "/dev/stdout") else return

  // A terminal or a socket may well be both.
  if source.kind is :file and source.is_same_file(target) {
    fail :unusable("the output would replace the input")
  }
}

fn stat_of(path: Path?, stream: Path) -> io.Stat? fails Failure {
  match path {
    some(named) => io.stat(named) catch e { fail :unusable("{e}") }
    none => io.stat(stream) catch _ { none }  // Pipes have to work even where /dev is hidden.
  }
}

fn read_picture(path: Path?) -> Picture fails Failure {
  input = read(path) catch :refused(message) {
    fail :refused("{message}, and a picture is at most {pictures.max_side} pixels a side")
  }

  formats.parse(input) catch e { fail :refused("{e}") }
}

fn read_stack(path: Path?) -> Stack fails Failure {
  input = read(path)
  stack_file.decode(input) catch refusal { fail :refused(refusal.message) }
}

fn read(path: Path?) -> List<u8> fails Failure {
  (io.reader_or_stdin(path).read_all(max_input_mib << 20)) catch e {
    if e.reason is :too_large { fail :refused("the input is over {max_input_mib} MiB") }
    fail :unusable("{e}")
  }
}

// No viewer would open letters under a name that promises one of these formats.
fn check_name(painting: Painting) fails Failure {
  claim if fails { painting.format is none and painting.out?.path() is not none }

  if painting.format is not none { return }
  name = painting.out?.path()?.display() else return
  (stem, some(extension)) = name.cut_last('.') else return
  if extension.lower_ascii() is "png" | "jpg" | "jpeg" | "gif" {
    fail :unusable("pictures are written as PPM or letters, so use a name such as {stem}.ppm")
  }
}

fn write_picture(picture: Picture, painting: Painting) fails Failure {
  out = painting.out?.path()
  format = painting.format else default_format(out)
  output = formats.write(picture, format) catch e { fail :refused("{e}") }
  write(out, output)
}

fn default_format(out: Path?) -> Format {
  match out {
    some(path) => if path.display().lower_ascii().ends_with(".ppm") { :ppm } else { :letters }
    none => if Terminal.is_terminal(:output) { :ansi } else { :letters }
  }
}

fn print_proclamation(stack: Stack, is_brief: Bool) fails Failure {
  claim if succeeds { io.printed() == wording.of_stack(stack, is_brief) }

  print_lines(proclamation.opening(stack))
  print_layers(stack.layers, stack.frame, is_brief)
  print_patches(stack.patches, stack.frame)
  print_lines([proclamation.farewell(stack.depth())])
}

fn print_layers(layers: [Layer], frame: Frame, is_brief: Bool) fails Failure {
  claim if succeeds { io.printed() == wording.of_layers(layers, frame, is_brief) }

  if is_brief { return print_briefly(layers, frame) }
  print_each(layers, layer => proclamation.layer_clause(layer, frame))
}

// A forged stack can have millions of like charges, so their line is made a place at a time.
fn print_briefly(layers: [Layer], frame: Frame) fails Failure {
  claim if succeeds { io.printed() == wording.of_brief_layers(layers, frame) }

  io.with_stdout(add => {
    for at in 0..layers.size { add(proclamation.brief_part(layers, at, frame)) }
  }) catch e {
    fail :output_lost("{e}")
  }
}

fn print_patches(patches: [Patch], frame: Frame) fails Failure {
  claim if succeeds { io.printed() == wording.of_patches(patches, frame) }

  print_each(patches, patch => proclamation.patch_clause(patch, frame))
}

fn print_lines(lines: [Text]) fails Failure {
  claim if succeeds { io.printed() == lines.flat_map(line => line.bytes + "\n") }

  print_each(lines, line => line)
}

// Noise has tens of thousands of lines, so they're made one at a time.
inline fn print_each<T>(items: [T], line: fn(T) -> Text) fails Failure {
  io.with_stdout(add => {
    for item in items {
      add(line(item))
      add("\n")
    }
  }) catch e {
    fail :output_lost("{e}")
  }
}

fn write(path: Path?, output: [u8]) fails Failure {
  io.save_or_print(path, add => add(output)) catch e { fail :output_lost("{e}") }
}
