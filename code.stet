// Code for the invented machine. It has 256 general registers of 64 bits, up to 64 predicate
// registers of one bit, and a memory of 64-bit words. Any instruction can be switched on or off by
// a predicate register.

pub module

pub type Register = u8
pub type Predicate = u8 where it < 64

// A position in a function's list of blocks.
pub type BlockId = u32

// A share of a branch's runs, which is exact to a millionth.
pub type Share = Decimal(6)
pub type Rate = Share where 0 <= it <= 1

// Holds when the predicate register is set, or if it's negated, when the register is clear.
pub data Condition { predicate: Predicate, is_negated: Bool = false }

pub fn Condition.opposite(self) -> Condition { Condition { ..self, is_negated: not @is_negated } }

pub type Operand = register(Register) | constant(i32)

// The number of a word of memory is the sum of these two.
pub data Address { base: Operand, offset: Operand = :constant(0) }

// Arithmetic wraps. A shift uses the low six bits of its count, and `>>` keeps the sign.
pub table Operator | symbol: Str {
  add              | "+"
  subtract         | "-"
  multiply         | "*"
  divide           | "/"
  remainder        | "%"
  bit_and          | "&"
  bit_or           | "|"
  bit_xor          | "^"
  shift_left       | "<<"
  shift_right      | ">>"
}

// Comparisons are signed.
pub table Relation | symbol: Str {
  equal            | "=="
  not_equal        | "!="
  less             | "<"
  at_most          | "<="
  greater          | ">"
  at_least         | ">="
}

// An operation's destination comes first.
pub type Operation =
  | move(Register, Operand)
  | compute(Register, Operator, Operand, Operand)
  | load(Register, Address)
  | store(Address, Operand)
  | compare(Predicate, Relation, Operand, Operand)
  | set(Predicate, Condition)
  | both(Predicate, Condition, Condition)
  | either(Predicate, Condition, Condition)
  | call(u32)  // The number of an outside routine.

// If the guard doesn't hold, the instruction does nothing and can't fault.
pub data Instruction { operation: Operation, guard: Condition? = none }

// How often a branch runs, and in what share of those runs it's taken and guessed wrongly.
pub data Profile { runs: Size, taken: Rate, missed: Rate }

pub data Branch {
  condition: Condition,
  if_true: BlockId,
  if_false: BlockId,
  profile: Profile? = none,
}

// A block's terminator, which is its last line. It's not the exit of a fork, which is a rare way
// out.
pub type Exit = jump(BlockId) | branch(Branch) | finish

// The name that the package itself uses, to keep the two apart.
internal type Terminator = Exit

// Calls `visit` for each edge that leaves by this terminator. A branch has two, even if they're
// alike.
pub fn Exit.each_target(self, visit: fn(BlockId)) {
  match self {
    :jump(target) => visit(target)
    :branch(branch) => {
      visit(branch.if_true)
      visit(branch.if_false)
    }
    :finish => {}
  }
}

// Where the terminator leads if its condition has this value, or none if it returns.
pub spec fn Exit.target(self, is_true: Bool) -> BlockId? {
  match self {
    :jump(target) => target
    :branch(branch) => if is_true { branch.if_true } else { branch.if_false }
    :finish => none
  }
}

// `exit` is its terminator.
pub data Block { label: Text, body: List<Instruction>, exit: Exit }

// A function starts at its first block. Its labels are distinct, and its terminators lead to its
// blocks.
pub type Function { pub readonly blocks: List<Block> }
  claim are_well_formed(@blocks)

pub spec fn are_well_formed(blocks: [Block]) -> Bool {
  not blocks.is_empty() and have_distinct_labels(blocks) and lead_to_each_other(blocks)
}

pub spec fn have_distinct_labels(blocks: [Block]) -> Bool {
  every later in 0..blocks.size {
    every earlier in 0..later { blocks[earlier].label != blocks[later].label }
  }
}

pub spec fn Exit.leads_below(self, count: Int) -> Bool {
  every is_true: Bool {
    if @target(is_true) is some(target) { target < count }
  }
}

pub spec fn lead_to_each_other(blocks: [Block]) -> Bool {
  every block in blocks { block.exit.leads_below(blocks.size) }
}

Function is Equal

pub type Malformed =
  | no_blocks
  | bad_label(Text)
  | repeated_label(Text)
  | missing_target(Text)  // The label of the block whose terminator leads nowhere.

Malformed is Shown {
  fn text(self) -> Text {
    match self {
      :no_blocks => "a function needs at least one block"
      :bad_label(label) => "the label '{label}' has to be made of letters, digits, _ and ."
      :repeated_label(label) => "two blocks have the label '{label}'"
      :missing_target(label) => "the block '{label}' leads to a block that doesn't exist"
    }
  }
}

const label_characters = ascii_set_where(c => c is 'a'..='z' | 'A'..='Z' | '0'..='9' | '_' | '.')

pub fn Function.new(take blocks: List<Block>) -> Function fails Malformed {
  if blocks.is_empty() { fail :no_blocks }
  var labels = Set<Str>()
  for at, block in blocks {
    invariant have_distinct_labels(blocks[..at])
    invariant every done in 0..at {
      labels.has(blocks[done].label) and blocks[done].exit.leads_below(blocks.size)
    }

    label = block.label
    if label.is_empty() or label.skip(0, label_characters) < label.size { fail :bad_label(label) }
    if labels.has(label) { fail :repeated_label(label) }
    labels.add(label)

    var last_target = 0
    block.exit.each_target(target => { last_target = max(last_target, target) })
    if last_target >= blocks.size { fail :missing_target(label) }
  }

  Function { blocks }
}

// Gives a profile to the branch that ends a block.
pub fn Function.set_profile(edit self, block: BlockId, profile: Profile) {
  require block < @blocks.size and @blocks[block].exit is :branch(_)

  if edit @blocks[block].exit is :branch(branch) { branch.profile = profile }
}

// Skips the checks, for blocks that the pass has rewritten from those of a Function.
internal fn Function.rewritten(take blocks: List<Block>) -> Function {
  proved require are_well_formed(blocks)

  Function { blocks }
}

// Gives up the blocks, so that they can be changed and made into a new function.
pub fn Function.into_blocks(take self) -> List<Block> { take @blocks }
