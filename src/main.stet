// pack-sizes [--ids] [--drinks] [--prices [--per LIST]] [FILE]
//
// Reads batches of lines, works on them on every core, and prints their rows in order.
import cli
import cores
import io
import system
import ./bases { Bases }
import ./batches { Batcher }
import ./rows { Batch, Settings }

// Works out how much is in each package, from product titles, one to a line.
// Prints a tab-separated row for each, with its total or a reason for review.
data Options {
  file: cli.FileOrDash?,
  ids: Bool,     // each line is an id, a tab and a title
  drinks: Bool,  // assume that ounces are US fluid ounces, and not a weight
  prices: Bool,  // a price and a tab come before each title, and rows get unit prices
  per: Text?,    // what prices are per, such as 100g,floz,100ct, in place of kg,l,ct
}

Options is cli.Cli { file as "FILE", per as "--per LIST" }

type Failure = read_failed(Text) | write_failed(Text)
type Input { file: io.Reader, batcher: Batcher, has_ended: Bool = false }

fn Input.next(edit self) -> Batch? {
  while not @has_ended {
    chunk = @file.next() catch e { fail Failure.read_failed("{e}") }
    match take chunk {
      some(bytes) => if @batcher.add(bytes) is some(batch) { return batch }
      none => @has_ended = true
    }
  }

  @batcher.finish()
}

fn write(bytes: [u8]) {
  io.write_stdout(bytes) catch e { fail Failure.write_failed("the output is incomplete: {e}") }
}

// Returns none if the rows have no prices.
fn chosen_bases(options: Options) -> Bases? {
  list = options.per else return if options.prices { Bases.new() } else { none }
  if not options.prices { fail cli.invalid("pack-sizes", "--per needs --prices") }
  Bases.parse(list) else fail cli.invalid(
    "pack-sizes",
    "--per takes at most one weight, one volume and one count, as in 100g,floz,100ct",
  )
}

fn run(input: cli.FileOrDash?, settings: Settings) {
  file = io.reader_or_stdin(input?.path()) catch e { fail Failure.read_failed("{e}") }
  write(if settings.bases is none { rows.header } else { rows.priced_header })
  _ = cores.fold_stream(
    Input { file, batcher: Batcher.new(settings) },
    Input.next,
    :in_order,
    0,
    batch => rows.rows(batch, settings),
    (edit _, take output) => write(output),
  )
}

fn report_error(exit_code: u8, message: Str) -> u8 {
  io.report(exit_code, "pack-sizes: {system.unquoted_line(message)}")
}

fn main() -> u8 {
  options = cli.read<Options>("pack-sizes") catch e { return cli.report(e) }
  bases = chosen_bases(options) catch e { return cli.report(e) }
  settings = Settings { has_ids: options.ids, bases, are_drinks: options.drinks }
  run(options.file, settings) catch failure {
    return match failure {
      :read_failed(message) => report_error(2, message)
      :write_failed(message) => report_error(3, message)
    }
  }

  0
}
