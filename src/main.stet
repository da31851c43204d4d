// The command line. Only this module reads files or prints.
import cli
import cores
import io
import system
import ./code/firmware { Firmware }
import ./code/flow { BadFirmware }
import ./inputs/assembly
import ./inputs/isa
import ./inputs/labels { Labels }
import ./inputs/priorities
import ./inputs/syntax
import ./inputs/variables
import ./report/acceptance
import ./report/report

// Finds the accesses in firmware that an interrupt handler could disturb.
type Command =
  // list the sequences that a handler could disturb
  | check(image: cli.File, map: cli.File, priorities: cli.File, CheckOptions)
  // print the lines that would accept every race
  | accept(image: cli.File, map: cli.File, priorities: cli.File, AcceptOptions)
  // say what each handler touches, and where it can cut in
  | handlers(image: cli.File, map: cli.File, priorities: cli.File)
  // write an image to standard output
  | assemble(source: cli.File, map: cli.File)
  // list each label's address
  | labels(source: cli.File, map: cli.File)

data CheckOptions {
  labels: cli.File?,  // name routines and calls by these labels
  accept: cli.File?,  // leave out the races that this file accepts
}

data AcceptOptions {
  labels: cli.File?,  // name routines by these labels
}

Command is cli.Cli

type BadInput { message: Text }

type Outcome { output: List<List<u8>>, has_problems: Bool = false }

fn parse_file<T: Owned>(file: cli.File, parse: fn(Str) -> T fails syntax.BadLine) -> T {
  text = io.read_text(file.path()) catch e { fail BadInput { message: "{e.unquoted()}" } }
  parse(text) catch e {
    fail BadInput { message: "{file.path()}:{e.line_number}: {e.message}" }
  }
}

fn load(image_file: cli.File, map_file: cli.File, priorities_file: cli.File) -> Firmware {
  image = io.read(image_file.path(), max_bytes: isa.max_image_size) catch e {
    fail BadInput { message: "{e.unquoted()}" }
  }

  map = parse_file(map_file, text => variables.parse(text))
  handlers = parse_file(priorities_file, text => priorities.parse(text))
  firmware.analyze(image, map, handlers) catch e { fail bad_image(image_file, e) }
}

fn load_labels(file: cli.File?) -> Labels {
  parse_file(file else return Labels(), text => labels.parse(text))
}

fn bad_image(file: cli.File, problem: BadFirmware) -> BadInput {
  BadInput { message: "{file.path()}: {problem.message}" }
}

fn run(command: Command) -> Outcome {
  match command {
    :check(image, map, ranks, options) => {
      loaded = load(image, map, ranks)
      names = load_labels(options.labels)
      accepted = options.accept.map(file => parse_file(file, text => acceptance.parse(text)))
      (output, has_problems) = report.races_text(loaded, names, accepted, cores.count()) catch e {
        fail bad_image(image, e)
      }

      Outcome { output, has_problems }
    }
    :accept(image, map, ranks, options) => {
      loaded = load(image, map, ranks)
      names = load_labels(options.labels)
      draft = report.draft_text(loaded, names, cores.count()) catch e { fail bad_image(image, e) }
      Outcome { output: [draft.into_bytes()] }
    }
    :handlers(image, map, ranks) => Outcome {
      output: [report.handlers_text(load(image, map, ranks)).into_bytes()],
    }
    :assemble(source, map_file) => {
      map = parse_file(map_file, text => variables.parse(text))
      Outcome { output: [parse_file(source, text => assembly.assemble(text, map))] }
    }
    :labels(source, map_file) => {
      map = parse_file(map_file, text => variables.parse(text))
      Outcome { output: [parse_file(source, text => assembly.labels_text(text, map)).into_bytes()] }
    }
  }
}

fn report_error(exit_code: u8, message: Str) -> u8 {
  io.report(exit_code, "irqrace: {system.unquoted_line(message)}")
}

pub fn main() -> u8 {
  command = cli.read<Command>("irqrace", reject_repeats: true) catch e { return cli.report(e) }
  outcome = run(command) catch e { return report_error(2, e.message) }
  io.with_stdout(add => for piece in outcome.output { add(piece) }) catch e {
    return report_error(3, "the output is incomplete: {e.text()}")
  }

  if outcome.has_problems { 1 } else { 0 }
}
