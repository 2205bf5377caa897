// reclaim [FILE]
//
// Reads an appeal's sheet from the file, or from standard input, and prints its settlement.
import cli
import io
import system
import ./refunds
import ./report
import ./settlement
import ./sheet { BadLine, Sheet }
import ./transfers

// Works out what donors can reclaim, from a CSV sheet of gifts, wordings, bills and replies.
data Options { file: cli.File? }

Options is cli.Cli { file as "FILE" }

const open_books_warning = "the books aren't closed, so a new gift or bill can change the shares. "
  + "Add a row such as closed,2026-06-30 before you pay or move anything more"

pub fn report_on(entries: Sheet) -> Text fails BadLine {
  {
    settled = settlement.settle(entries.books, entries.replies)

    // Transfers are checked first, or a refund's mistake could advise paying money that has moved.
    moved = transfers.list(settled, entries.transfers_made)
    report.text(settled, refunds.list(settled, entries.refunds_paid), moved)
  } catch mistake {
    fail entries.locate(mistake)
  }
}

fn stop(exit_code: u8, message: Str) -> u8 {
  io.report(exit_code, "reclaim: {system.unquoted_line(message)}")
}

fn refuse(bad: BadLine) -> u8 { stop(1, "line {bad.line}: {bad.message}") }

fn main() -> u8 {
  options = cli.read<Options>("reclaim") catch e { return cli.report(e) }
  input = io.reader_or_stdin(options.file?.path()).read_all() catch e { return stop(2, "{e}") }
  text = input.utf8() else return stop(2, "the sheet isn't UTF-8, so save it as \"CSV UTF-8\"")
  entries = sheet.parse(text) catch e { return refuse(e) }
  output = report_on(entries) catch e { return refuse(e) }
  io.with_stdout(add => add(output)) catch e { return stop(3, "the report is incomplete: {e}") }

  // This comes last, so that a long report doesn't scroll it away.
  if entries.pays_from_open_books() { io.print_error("reclaim: warning: {open_books_warning}") }
  0
}
