// The command line. Only this module reads files or prints.
import cli
import io
import system
import ./assembly
import ./syntax
import ./variables

// Finds the accesses in firmware that an interrupt handler could disturb.
type Command = assemble(source: cli.File, map: cli.File)  // write an image to standard output

Command is cli.Cli

type BadInput { message: Text }

fn parse_file<T: Owned>(file: cli.File, parse: fn(Str) -> T fails syntax.BadLine) -> T {
  text = io.read_text(file.path()) catch e { fail BadInput { message: "{e.unquoted()}" } }
  parse(text) catch e {
    fail BadInput { message: "{file.path()}:{e.line_number}: {e.message}" }
  }
}

fn run(command: Command) -> List<u8> {
  match command {
    :assemble(source, map_file) => {
      map = parse_file(map_file, text => variables.parse(text))
      parse_file(source, text => assembly.assemble(text, map))
    }
  }
}

fn report_error(exit_code: u8, message: Str) -> u8 {
  io.report(exit_code, "irqrace: {system.unquoted_line(message)}")
}

fn main() -> u8 {
  command = cli.read<Command>("irqrace") catch e { return cli.report(e) }
  output = run(command) catch e { return report_error(2, e.message) }
  io.with_stdout(add => add(output)) catch e {
    return report_error(3, "the output is incomplete: {e.text()}")
  }

  0
}
