// pack-sizes [--ids] [FILE]
//
// Reads batches of lines, works on them on every core, and prints their rows in order.
import cli
import cores
import io
import streams
import system
import ./rows { Batch }

// Works out how much is in each package, from product titles, one to a line.
// Prints a tab-separated row for each, with its total or a reason for review.
data Options {
  file: cli.FileOrDash?,
  ids: Bool,  // each line is an id, a tab and a title
}

Options is cli.Cli { file as "FILE" }

// Small enough that a batch, its masks and its rows stay in one core's cache.
const batch_bytes = 1 << 17
const byte_order_mark = "\u{feff}"

type Failure = read_failed(Text) | write_failed(Text)
type Input { file: io.Reader, lines: streams.LineReader, has_ids: Bool }

fn Input.next(edit self) -> Batch? {
  first_line = @lines.number + 1
  has_more = @lines.next(() => @file.next()) catch e { fail Failure.read_failed("{e}") }
  if not has_more { return none }

  var lines = @lines.take_line_with_ending()
  if first_line == 1 and lines.starts_with(byte_order_mark) {
    lines.remove_range(0, byte_order_mark.size)
  }

  Batch { lines, first_line, has_ids: @has_ids }
}

fn write(bytes: [u8]) {
  io.write_stdout(bytes) catch e { fail Failure.write_failed("the output is incomplete: {e}") }
}

fn run(options: Options) {
  file = io.reader_or_stdin(options.file?.path()) catch e { fail Failure.read_failed("{e}") }
  lines = streams.LineReader.new_batching(system.no_limit, batch_bytes)
  write(rows.header)
  _ = cores.fold_stream(
    Input { file, lines, has_ids: options.ids },
    Input.next,
    :in_order,
    0,
    batch => rows.rows(batch),
    (edit _, take output) => write(output),
  )
}

fn report_error(exit_code: u8, message: Str) -> u8 {
  io.report(exit_code, "pack-sizes: {system.unquoted_line(message)}")
}

fn main() -> u8 {
  options = cli.read<Options>("pack-sizes") catch e { return cli.report(e) }
  run(options) catch failure {
    return match failure {
      :read_failed(message) => report_error(2, message)
      :write_failed(message) => report_error(3, message)
    }
  }

  0
}
