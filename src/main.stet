// The command: reads the samples, and prints the report.
import cli
import codec
import io
import ./doubts { ListSize }
import ./framing { DigitCount, Framing }
import ./layout { CheckSize }
import ./report { report }
import ./samples { Samples, parse_line }
import ./search { Scope, search }

// Works out which checksum a device uses. FILE, or standard input, has one whole message on each
// line, in hex unless --text is given, with its check at the end.
data Options {
  file: cli.FileOrDash?,
  size: CheckSize?,     // the number of check bytes, if it's known
  end: Terminator?,     // the bytes that follow every check, as in 0D0A
  digits: DigitCount?,  // the check is written as N hex digits
  text: Bool,           // read each line as text, in which \xNN is any byte
  max_head: Size = 8,   // try skipping up to N bytes at the start
  max_tail: Size = 2,   // try skipping up to N bytes just before the check
  top: ListSize = 10,   // list up to N recipes
}
  where size is none or digits is none or size == digits.map(count => count / 2),
    "--size has to be half of --digits"

Options is cli.Cli { file as "FILE", end as "--end HEX" }

type Terminator { bytes: List<u8> }

Terminator is Shown {
  fn text(self) -> Text { codec.hex(@bytes) }
}

Terminator is FromText {
  misfit = "must be one or more bytes in hex, as in 0D0A"

  fn read(text: Str) -> Terminator? {
    bytes = try parse_line(text)
    if bytes.is_empty() or text.has('#') { none } else { Terminator { bytes } }
  }
}

fn Options.framing(self) -> Framing {
  Framing { end: @end?.bytes else [], digits: @digits, is_text: @text }
}

fn read_samples(file: cli.FileOrDash?, framing: Framing) -> Samples {
  input = io.reader_or_stdin(file?.path())
  Samples.parse(input.read_all(), framing)
}

fn main() -> u8 {
  // What's written is the report on what the search found, in the samples that were read.
  claim before io.write_stdout(text) {
    any report(samples, scope, findings, _) returned written {
      text == written.bytes
        and (any read_samples(_, _) returned given { given == samples })
        and findings == search(samples, scope)
    }
  }

  // The search is only told the check's length by --size or --digits.
  claim before search(_, scope) {
    any cli.read<Options> returned options {
      if options.digits is some(count) {
        scope.size == count / 2
      } else {
        scope.size == options.size
      }
    }
  }

  // A script can trust the exit code: 0 and 1 both mean that the whole report was written.
  claim if search called { (result == 3) == (io.write_stdout failed) }
  claim every search returned findings { result == 3 or result == Int(findings.fits.is_empty()) }

  options = cli.read<Options>("findsum") catch e { return cli.report(e) }
  samples = read_samples(options.file, options.framing()) catch e {
    return io.report(2, "findsum: {e}")
  }

  scope = Scope {
    size: options.size,
    max_head: options.max_head,
    max_tail: options.max_tail,
  }.under(samples.framing)

  findings = search(samples, scope)
  io.write_stdout(report(samples, scope, findings, options.top)) catch e {
    return io.report(3, "findsum: output was lost: {e}")
  }

  if findings.fits.is_empty() { 1 } else { 0 }
}
