// The seccomp filter that stops a process for its tracer, at just the calls that may be seeks. The
// others, including every plain read, go at full speed.

import ./calls { Abi, Condition }

// An instruction of classic BPF. A jump skips `if_true` or `if_false` of those after it.
pub data Instruction { code: u16, operand: u32, if_true: u8 = 0, if_false: u8 = 0 }

const load: u16 = 0x20
const keep_bits: u16 = 0x54
const jump_if_equal: u16 = 0x15
const jump_if_at_least: u16 = 0x35
const finish: u16 = 0x06

// The operands of `load` are offsets in struct seccomp_data.
const load_number = Instruction { code: load, operand: 0 }
const load_abi = Instruction { code: load, operand: 4 }
const arguments_offset = 16

const allow = Instruction { code: finish, operand: 0x7fff_0000 }
const stop = Instruction { code: finish, operand: 0x7ff0_0000 }

pub const program: List<Instruction> =
  Abi.all.flat_map(abi => [load_abi] + when_equal(abi.code, for_abi(abi))) + [stop]

fn for_abi(abi: Abi) -> List<Instruction> {
  var steps: List<Instruction> = [load_number]
  for number in 0..=calls.last_number {
    if calls.syscall(abi, number) is some(kind) {
      steps += when_equal(number, stop_unless(kind.exemption(abi)))
    }
  }

  is_foreign = Instruction {
    code: jump_if_at_least,
    operand: calls.first_foreign_number,
    if_false: 1,
  }

  steps + [is_foreign, stop, allow]
}

fn stop_unless(exemption: [Condition]) -> List<Instruction> {
  if exemption.is_empty() { return [stop] }

  var steps: List<Instruction> = [allow]
  for condition in exemption {
    // BPF has only 32 bits, and each of these ABIs puts an argument's low half first.
    for half in 0..2 {
      mask = u32.wrap(condition.mask >> (32 * half))
      if mask == 0 { continue }

      offset = u32(arguments_offset + 8 * condition.argument + 4 * half)
      steps = [
        Instruction { code: load, operand: offset },
        Instruction { code: keep_bits, operand: mask },
      ] + when_equal(u32.wrap(condition.value >> (32 * half)), steps)
    }
  }

  steps + [stop]
}

fn when_equal(value: u32, steps: [Instruction]) -> List<Instruction> {
  [Instruction { code: jump_if_equal, operand: value, if_false: u8(steps.size) }] + steps
}
