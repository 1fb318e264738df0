// Plays a journal, which has one JSON event on each line, through a ledger.
import json { Json }
import ./trueup/events { Event, Outcome }
import ./trueup/ledger { Ledger }
import ./trueup/statement { Statement }

pub data Entry { line: Int, outcome: Outcome }

pub data Results is Json { entries: List<Entry>, statement: Statement }

pub data BadLine { line: Int, problem: Text }

pub type Journal { books: Ledger = Ledger.new(), entries: List<Entry> = [], lines_read: Int = 0 }

pub fn Journal.new() -> Journal { Journal {} }

pub fn Journal.add_line(edit self, text: [u8]) fails BadLine {
  @lines_read += 1
  if text.trim().is_empty() { return }

  // Reading is strict, since a misspelled field that was skipped would give a wrong price.
  outcome = @books.record(json.decode_strict<Event>(text)) catch e {
    // The JSON reader sees one line at a time, so its own line number would mislead.
    fail BadLine { line: @lines_read, problem: "{e}".trim_prefix("line 1: ") }
  }

  if outcome != Outcome {} { @entries.push(Entry { line: @lines_read, outcome }) }
}

pub fn Journal.results(take self) -> Results {
  Results { statement: statement.of(@books), entries: take @entries }
}
