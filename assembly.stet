// Reads and writes functions as text. README.md has the syntax.

pub module

import ./code {
  Address, Block, BlockId, Branch, Condition, Function, Instruction, Operand, Operation, Operator,
  Predicate, Profile, Rate, Register, Relation, Share, Terminator,
}

// Four places, so that a percentage is as exact as a Rate.
type Percent = Decimal(4)

pub data SyntaxError { line_number: Int, problem: Problem }

pub type Problem =
  | bad_instruction
  | bad_exit
  | bad_profile
  | outside_block
  | no_exit
  | unknown_label(Text)

SyntaxError is Shown {
  fn text(self) -> Text {
    explanation: Text = match @problem {
      :bad_instruction => "this isn't an instruction, or one of its numbers is out of range"
      :bad_exit => "expected 'jump A', 'branch p0 to A else B' or 'return'"
      :bad_profile => "expected a profile such as 'runs 1000 taken 50% missed 12.5%'"
      :outside_block => "this needs a label before it"
      :no_exit => "this block doesn't end with a jump, a branch or a return"
      :unknown_label(label) => "no block has the label '{label}'"
    }

    "line {@line_number}: {explanation}"
  }
}

pub fn parse(text: Str) -> Function fails SyntaxError | code.Malformed {
  lines = text.lines().map(line => line.cut(';').0.trim())

  // A terminator can name a later block, so the labels are numbered first.
  var ids = Map<Str, BlockId>()
  for line in lines {
    label = line.strip_suffix(":") else continue
    if ids.has(label) { fail code.Malformed.repeated_label(label) }
    ids[label] = BlockId(ids.size)
  }

  var blocks = List<Block>(), words = List<Str>(), open_since: Int? = none
  for index, line in lines {
    line_number = index + 1
    if line.is_empty() { continue }
    if line.strip_suffix(":") is some(label) {
      require_closed(open_since)
      blocks.push(Block { label, body: [], exit: :finish })
      open_since = line_number
      continue
    }

    if open_since is none { fail SyntaxError { line_number, problem: :outside_block } }
    words.clear()
    for word in line.words() { words.push(word) }
    edit block = blocks[blocks.size - 1]
    if words is ["jump" | "branch" | "return", ..] {
      block.exit = parse_terminator(words, ids) catch problem {
        fail SyntaxError { line_number, problem }
      }

      open_since = none
    } else {
      instruction = parse_instruction(words)
        else fail SyntaxError { line_number, problem: :bad_instruction }
      block.body.push(instruction)
    }
  }

  require_closed(open_since)
  Function.new(blocks)
}

fn require_closed(open_since: Int?) {
  if open_since is some(line_number) { fail SyntaxError { line_number, problem: :no_exit } }
}

fn parse_terminator(words: [Str], ids: Map<Str, BlockId>) -> Terminator {
  match words {
    ["return"] => :finish
    ["jump", label] => :jump(find_label(label, ids))
    ["branch", word, "to", if_true, "else", if_false, ..] => {
      var branch = Branch {
        condition: parse_condition(word) else fail Problem.bad_exit,
        if_true: find_label(if_true, ids),
        if_false: find_label(if_false, ids),
      }

      if words.size > 6 {
        branch.profile = parse_profile(words[6..]) else fail Problem.bad_profile
      }

      :branch(branch)
    }
    else => fail Problem.bad_exit
  }
}

fn find_label(label: Str, ids: Map<Str, BlockId>) -> BlockId {
  ids.get(label) else fail Problem.unknown_label(label)
}

fn parse_profile(words: [Str]) -> Profile? {
  ["runs", runs, "taken", taken, "missed", missed] = words else return none
  Profile {
    runs: try Size.of(try runs.to_int()),
    taken: try parse_rate(taken),
    missed: try parse_rate(missed),
  }
}

fn parse_rate(word: Str) -> Rate? {
  percent = try Percent.read(try word.strip_suffix("%"))
  Rate.of(Share.units(percent.units))
}

fn parse_instruction(words: [Str]) -> Instruction? {
  first = try words.first()
  inside = first.strip_prefix("(") else return Instruction { operation: try parse_operation(words) }
  guard = try parse_condition(try inside.strip_suffix(")"))
  Instruction { operation: try parse_operation(words[1..]), guard }
}

fn parse_operation(words: [Str]) -> Operation? {
  match words {
    ["call", routine] => :call(try u32.of(try number_after("f", routine)))
    ["store", value, "at", ..] => :store(try parse_address(words[3..]), try parse_operand(value))
    [to, "=", ..] if to.starts_with("p") => parse_test(try parse_predicate(to), words[2..])
    [to, "=", ..] => parse_value(try parse_register(to), words[2..])
    else => none
  }
}

// Reads what is assigned to a predicate register.
fn parse_test(to: Predicate, words: [Str]) -> Operation? {
  match words {
    [a] => :set(to, try parse_condition(a))
    [a, "and", b] => :both(to, try parse_condition(a), try parse_condition(b))
    [a, "or", b] => :either(to, try parse_condition(a), try parse_condition(b))
    [a, symbol, b] => {
      relation = try Relation.all.first_where(each => each.symbol == symbol)
      :compare(to, relation, try parse_operand(a), try parse_operand(b))
    }
    else => none
  }
}

// Reads what is assigned to a general register.
fn parse_value(to: Register, words: [Str]) -> Operation? {
  match words {
    ["load", ..] => :load(to, try parse_address(words[1..]))
    [a] => :move(to, try parse_operand(a))
    [a, symbol, b] => {
      operator = try Operator.all.first_where(each => each.symbol == symbol)
      :compute(to, operator, try parse_operand(a), try parse_operand(b))
    }
    else => none
  }
}

fn parse_address(words: [Str]) -> Address? {
  match words {
    [base] => Address { base: try parse_operand(base) }
    [base, "+", offset] => Address {
      base: try parse_operand(base),
      offset: try parse_operand(offset),
    }
    else => none
  }
}

fn parse_operand(word: Str) -> Operand? {
  if word.starts_with("r") { return :register(try parse_register(word)) }
  :constant(try i32.of(try word.to_int()))
}

fn parse_condition(word: Str) -> Condition? {
  Condition {
    predicate: try parse_predicate(word.trim_prefix("!")),
    is_negated: word.starts_with("!"),
  }
}

fn parse_register(word: Str) -> Register? { Register.of(try number_after("r", word)) }

fn parse_predicate(word: Str) -> Predicate? { Predicate.of(try number_after("p", word)) }

fn number_after(prefix: Str, word: Str) -> u64? { (try word.strip_prefix(prefix)).to_u64() }

// Returns text that `parse` reads back as the same function.
pub fn format(function: Function) -> Text {
  var out = ""
  for block in function.blocks {
    out.add("{block.label}:\n")
    for instruction in block.body {
      out.add("  ")
      if instruction.guard is some(guard) { out.add("({condition_text(guard)}) ") }
      out.add("{operation_text(instruction.operation)}\n")
    }

    out.add("  {terminator_text(block.exit, function.blocks)}\n")
  }

  out
}

fn terminator_text(terminator: Terminator, blocks: [Block]) -> Text {
  match terminator {
    :finish => "return"
    :jump(target) => "jump {blocks[target].label}"
    :branch(branch) => {
      targets = "to {blocks[branch.if_true].label} else {blocks[branch.if_false].label}"
      text = "branch {condition_text(branch.condition)} {targets}"
      profile = branch.profile else return text
      "{text} runs {profile.runs} taken {rate_text(profile.taken)} missed {rate_text(profile.missed)}"
    }
  }
}

fn rate_text(rate: Rate) -> Text {
  "{Percent.units(rate.units).text().without_trailing_zeros()}%"
}

fn operation_text(operation: Operation) -> Text {
  match operation {
    :move(to, a) => "r{to} = {operand_text(a)}"
    :compute(to, operator, a, b) => "r{to} = {operand_text(a)} {operator.symbol} {operand_text(b)}"
    :load(to, address) => "r{to} = load {address_text(address)}"
    :store(address, value) => "store {operand_text(value)} at {address_text(address)}"
    :compare(to, relation, a, b) => "p{to} = {operand_text(a)} {relation.symbol} {operand_text(b)}"
    :set(to, a) => "p{to} = {condition_text(a)}"
    :both(to, a, b) => "p{to} = {condition_text(a)} and {condition_text(b)}"
    :either(to, a, b) => "p{to} = {condition_text(a)} or {condition_text(b)}"
    :call(routine) => "call f{routine}"
  }
}

fn address_text(address: Address) -> Text {
  base = operand_text(address.base)
  if address.offset is :constant(0) { base } else { "{base} + {operand_text(address.offset)}" }
}

fn operand_text(operand: Operand) -> Text {
  match operand {
    :register(register) => "r{register}"
    :constant(value) => "{value}"
  }
}

fn condition_text(condition: Condition) -> Text {
  if condition.is_negated { "!p{condition.predicate}" } else { "p{condition.predicate}" }
}
