// The command: reads the samples, and prints the report.
import cli
import codec
import io
import ./doubts { ListSize }
import ./framing { DigitCount, Framing }
import ./hint { framing_to_try }
import ./layout { CheckSize }
import ./report { hint_text, report }
import ./samples { Samples, parse_line }
import ./search { Scope, default_max_head, default_max_tail, search }

// Works out which checksum a device uses. FILE, or standard input, has one whole message on each
// line, in hex unless --text is given, with its check at the end.
data Options {
  file: cli.FileOrDash?,
  size: CheckSize?,                   // the number of check bytes, if it's known
  sync: HexBytes?,                    // the bytes that begin every frame, as in B562
  end: HexBytes?,                     // the bytes that follow every check, as in 0D0A
  digits: DigitCount?,                // the check is written as N hex digits
  text: Bool,                         // read each line as text, in which \xNN is any byte
  max_head: Size = default_max_head,  // try skipping up to N bytes at the start
  max_tail: Size = default_max_tail,  // try skipping up to N bytes just before the check
  top: ListSize = 10,                 // list up to N recipes
}

Options is cli.Cli { file as "FILE", sync as "--sync HEX", end as "--end HEX" }

type HexBytes { bytes: List<u8> }

HexBytes is Shown {
  fn text(self) -> Text { codec.hex(@bytes) }
}

HexBytes is FromText {
  misfit = "must be one or more bytes in hex, as in 0D0A"

  fn read(text: Str) -> HexBytes? {
    bytes = try parse_line(text)
    if bytes.is_empty() or text.has('#') { none } else { HexBytes { bytes } }
  }
}

fn Options.framing(self) -> Framing {
  Framing { sync: @sync?.bytes else [], end: @end?.bytes else [], digits: @digits, is_text: @text }
}

fn Options.scope(self) -> Scope {
  Scope { size: @size, max_head: @max_head, max_tail: @max_tail }
}

fn read_input(file: cli.FileOrDash?) -> List<u8> { io.reader_or_stdin(file?.path()).read_all() }

fn main() -> u8 {
  // What's written is the report on what the search found, in the samples that were read, and then
  // the options that were found for the same input.
  claim before io.write_stdout(text) {
    any report(samples, scope, findings, _) returned written {
      findings == search(samples, scope) and any read_input(_) returned input {
        (any Samples.parse(parsed, _) returned given { parsed == input and given == samples })
          and text == (written + hint_text(framing_to_try(input, samples, scope, findings))).bytes
      }
    }
  }

  // The search that's reported is only told the check's length by --size or --digits.
  claim before report(_, scope, _, _) {
    any cli.read<Options> returned options {
      if options.digits is some(count) {
        scope.size == count / 2
      } else {
        scope.size == options.size
      }
    }
  }

  // A script can trust the exit code: 0 and 1 both mean that the whole report was written.
  claim if search called { (result == 3) == (io.write_stdout failed) }
  claim every report(_, _, findings, _) returned _ {
    result == 3 or result == Int(findings.fits.is_empty())
  }

  options = cli.read<Options>("findsum") catch e { return cli.report(e) }
  framing = options.framing()
  if not options.scope().allows(framing) {
    return cli.report(cli.invalid("findsum", "--size has to be half of --digits"))
  }

  input = read_input(options.file) catch e { return io.report(2, "findsum: {e}") }
  samples = Samples.parse(input, framing) catch e { return io.report(2, "findsum: {e}") }
  scope = options.scope().under(framing)
  findings = search(samples, scope)
  to_try = framing_to_try(input, samples, scope, findings)
  io.write_stdout(report(samples, scope, findings, options.top) + hint_text(to_try)) catch e {
    return io.report(3, "findsum: output was lost: {e}")
  }

  if findings.fits.is_empty() { 1 } else { 0 }
}
