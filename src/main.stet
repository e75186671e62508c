// The command: reads the samples, and prints the report.
import cli
import io
import ./report { report }
import ./samples { Samples }

// Works out which checksum a device uses. FILE, or standard input, has one whole message on each
// line, in hex, with its check bytes at the end.
data Options { file: cli.FileOrDash? }

Options is cli.Cli { file as "FILE" }

fn read_samples(file: cli.FileOrDash?) -> Samples {
  input = io.reader_or_stdin(file?.path())
  Samples.parse(input.read_all())
}

fn main() -> u8 {
  options = cli.read<Options>("findsum") catch e { return cli.report(e) }
  samples = read_samples(options.file) catch e { return io.report(2, "findsum: {e}") }
  io.write_stdout(report(samples)) catch e { return io.report(3, "findsum: output was lost: {e}") }

  0
}
