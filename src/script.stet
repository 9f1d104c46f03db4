// Reads a script of transactions:
//
//     # The rooftop needs morning light.
//     transaction ana-rooftop priority 2
//       read location/rooftop@1
//       scan booking/rooftop/@3:2
//       write scene/12 06:00 on the rooftop
//       delete scene/13
//     end
import ./transactions { Records, Stamp, Transaction, Version, Write, has_distinct_names, has_name }

pub table Problem | message: Str {
  not_utf8        | "the line isn't UTF-8"
  bad_line_ending | "a line has to end with LF or CR LF"
  unprintable     | "the line has a control character"
  no_transaction  | "expected `transaction NAME` or `transaction NAME priority NUMBER`"
  bad_priority    | "a priority has to be a whole number that fits in 64 bits"
  unknown_step    | "expected `read`, `scan`, `write`, `delete` or `end`"
  bad_read        | "expected `read KEY@VERSION`"
  bad_scan        | "expected `scan GROUP@VERSION:COUNT`"
  bad_write       | "expected `write KEY VALUE`"
  bad_delete      | "expected `delete KEY`"
  bad_key         | "a key can't be empty or contain @"
  bad_group       | "a group has to end with /, and can't contain @"
  read_twice      | "this transaction has already read that record"
  scanned_twice   | "this transaction has already scanned that group"
  written_twice   | "this transaction has already written or deleted that record"
  name_used_twice | "an earlier transaction in this script has that name"
  no_end          | "this transaction has no `end`"
}

pub data Mistake { line_number: Int, problem: Problem }

// The first odd space in a line's name, group or key. `key` is none if it's in a name or a group.
pub data OddSpace { line_number: Int, character: Char, key: Text? }

// Its odd spaces are judged later, once the records are known.
pub data Script { transactions: List<Transaction>, odd_spaces: List<OddSpace> }

// A record that already has an odd space in its key stays within reach. Any other is refused.
pub fn Script.check_spaces(self, records: Records) {
  claim succeeds == every odd in @odd_spaces { odd.key is some(key) and records.has(key) }

  for odd in @odd_spaces {
    if not (odd.key is some(key) and records.has(key)) { fail odd }
  }
}

// Takes a script one line at a time. `open` is the transaction whose `end` hasn't come yet.
pub type Parser {
  finished: List<Transaction> = [],
  names: Set<Text> = Set(),
  odd_spaces: List<OddSpace> = [],
  open: Transaction? = none,
  opened_on_line: Int = 0,
  line_number: Int = 0,
}
  claim has_distinct_names(@finished)
  claim every transaction in @finished { @names.has(transaction.name) }
  claim if @open is some(open) { @names.has(open.name) and not has_name(@finished, open.name) }

pub fn Parser.new() -> Parser { Parser {} }

pub fn Parser.add_line(edit self, line: [u8]) {
  @line_number += 1
  @read_line(line) catch problem { fail Mistake { line_number: @line_number, problem } }
}

// A script that stops inside a transaction is refused, since it may have been cut short.
pub fn Parser.finish(take self) -> Script {
  claim if succeeds { has_distinct_names(result.transactions) }

  if @open is not none {
    fail Mistake { line_number: @opened_on_line, problem: :no_end }
  }

  Script { transactions: @finished, odd_spaces: @odd_spaces }
}

// A key is one word. It has no @, so that KEY@VERSION can't be mistaken for a key.
pub fn is_key(text: Str) -> Bool {
  not text.is_empty() and text.chars.all(c => c is not ' ' | '@' and not c.is_unsafe_to_print())
}

pub fn is_group(text: Str) -> Bool { is_key(text) and text.ends_with("/") }

// A line's first two words, and all that follows them. Any of these may be empty.
data Parts { verb: Str, operand: Str, rest: Str }

// A line between a transaction's heading and its `end`.
type Step =
  | read(key: Str, version: Version)
  | scan(group: Str, stamp: Stamp)
  | write(key: Str, value: Str)
  | delete(key: Str)

// A line is refused for the first of these mistakes that it has:
// 1. It isn't UTF-8, or has another line ending in it. That goes for a comment too.
// 2. It has an unprintable character, other than a mark of direction in a value.
// 3. It doesn't have the shape of a heading or a step, or its key or group isn't one.
// 4. It repeats a name, or what its transaction has already read, scanned or written.
//
// An odd space in a name, a key or a group is only noted, so that every other mistake comes first.
fn Parser.read_line(edit self, bytes: [u8]) {
  line = (bytes.utf8() else fail Problem.not_utf8).trim()
  if line.chars.any(c => is_other_line_ending(c)) { fail Problem.bad_line_ending }
  if line.is_empty() or line.starts_with("#") { return }

  parts = take_apart(line)
  value = if @open is not none and parts.verb == "write" { parts.rest } else { "" }
  words = line[..line.size - value.size]
  if not words.chars.all(c => is_printable(c)) { fail Problem.unprintable }
  if not value.chars.all(c => is_printable(c) or is_direction_mark(c)) { fail Problem.unprintable }

  if line == "end" and @open.take() is some(transaction) {
    @finished.push(transaction)
  } else if edit @open is some(transaction) {
    step = parse_step(parts)
    add_step(edit transaction, step)
    match step {
      :read(key, _) | :write(key, _) | :delete(key) => @note_odd_space(key, key: key)
      :scan(group, _) => @note_odd_space(group, key: none)
    }
  } else {
    transaction = parse_heading(parts)
    if not @names.add(transaction.name) { fail Problem.name_used_twice }
    @note_odd_space(transaction.name, key: none)
    @open = transaction
    @opened_on_line = @line_number
  }
}

fn Parser.note_odd_space(edit self, word: Str, key: Str?) {
  if word.chars.first_where(c => is_odd_space(c)) is some(character) {
    @odd_spaces.push(OddSpace { line_number: @line_number, character, key })
  }
}

// An editor may show what follows one of these as a new line, so a comment mustn't swallow it.
fn is_other_line_ending(c: Char) -> Bool {
  c is '\r' | '\u{b}' | '\u{c}' | '\u{85}' | '\u{2028}' | '\u{2029}'
}

fn is_printable(c: Char) -> Bool { c == '\t' or not c.is_unsafe_to_print() }

// Pasted Hebrew or Arabic needs these. Each acts like an invisible letter, and doesn't override the
// direction of what follows.
fn is_direction_mark(c: Char) -> Bool { c is '\u{200e}' | '\u{200f}' | '\u{61c}' }

// Inside a word, these look like a blank or like nothing, but they don't end it.
fn is_odd_space(c: Char) -> Bool { c.is_space() or c is '\u{200b}' | '\u{2060}' | '\u{feff}' }

fn parse_heading(parts: Parts) -> Transaction {
  if parts.verb != "transaction" or parts.operand.is_empty() { fail Problem.no_transaction }

  priority = match parts.rest.words().list() {
    [] => 0
    ["priority", number] => number.to_int() else fail Problem.bad_priority
    else => fail Problem.no_transaction
  }

  Transaction { name: parts.operand, priority }
}

fn parse_step(parts: Parts) -> Step {
  Parts { verb, operand, rest } = parts
  match verb {
    "read" => {
      (key, some(digits)) = operand.cut_last('@') else fail Problem.bad_read
      version = parse_size(digits) else fail Problem.bad_read
      if not rest.is_empty() { fail Problem.bad_read }
      :read(checked_key(key), version)
    }
    "scan" => {
      (group, some(numbers)) = operand.cut_last('@') else fail Problem.bad_scan
      stamp = parse_stamp(numbers) else fail Problem.bad_scan
      if not rest.is_empty() { fail Problem.bad_scan }
      if not is_group(group) { fail Problem.bad_group }
      :scan(group, stamp)
    }
    "write" => {
      if rest.is_empty() { fail Problem.bad_write }
      :write(checked_key(operand), rest)
    }
    "delete" => {
      if operand.is_empty() or not rest.is_empty() { fail Problem.bad_delete }
      :delete(checked_key(operand))
    }
    else => fail Problem.unknown_step
  }
}

fn checked_key(key: Str) -> Str {
  if not is_key(key) { fail Problem.bad_key }
  key
}

fn parse_stamp(text: Str) -> Stamp? {
  (version, some(count)) = text.cut(':') else return none
  Stamp { version: try parse_size(version), count: try parse_size(count) }
}

fn parse_size(digits: Str) -> Size? { Size.of(try digits.parse_digits(10)) }

fn add_step(edit transaction: Transaction, step: Step) {
  match step {
    :read(key, version) => {
      if transaction.reads.has(key) { fail Problem.read_twice }
      transaction.reads[key] = version
    }
    :scan(group, stamp) => {
      if transaction.scans.has(group) { fail Problem.scanned_twice }
      transaction.scans[group] = stamp
    }
    :write(key, value) => add_write(edit transaction, key, :set(value))
    :delete(key) => add_write(edit transaction, key, :delete)
  }
}

fn add_write(edit transaction: Transaction, key: Str, take write: Write) {
  if transaction.writes.has(key) { fail Problem.written_twice }
  transaction.writes[key] = write
}

fn take_apart(line: Str) -> Parts {
  (verb, operands) = cut_word(line)
  (operand, rest) = cut_word(operands)
  Parts { verb, operand, rest }
}

const blanks = ascii_set(" \t")

// Returns the first word, and what follows the blanks after it.
fn cut_word(text: Str) -> (Str, Str) {
  end = text.find_in(blanks) else text.size
  (text[..end], text[end..].trim_start())
}
