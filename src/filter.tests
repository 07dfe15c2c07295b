import ./calls { Call }

// Runs the program as the kernel would.
fn stops(call: Call) -> Bool {
  var fields: List<u8> = []
  fields.put_le32(call.number)
  fields.put_le32(call.abi)
  fields.put_le64(0)
  for argument in call.arguments { fields.put_le64(argument) }

  var at = 0, value: u32 = 0
  loop {
    step = program[at]
    at += 1
    match step.code {
      0x20 => value = fields.le32(Int(step.operand)) else panic("a load is within the fields")
      0x54 => value &= step.operand
      0x15 => at += Int(if value == step.operand { step.if_true } else { step.if_false })
      0x35 => at += Int(if value >= step.operand { step.if_true } else { step.if_false })
      0x06 => return step == stop
      else => panic("only those instructions are used")
    }
  }
}

// These are the values that tell calls apart, in each half of an argument.
const values: [u64; 6] = [0, 1, 0xffff_ffff, 1 << 32, (1 << 32) + 1, 0xffff_ffff_ffff_ffff]

test "each call that may be a seek is stopped for just the arguments that make it one" {
  for abi in Abi.all {
    for number in 0..=calls.last_number {
      if calls.syscall(abi, number) is none { continue }
      for pick in 0..values.size.pow(5) {
        var arguments: [u64; 6] = [0; 6]
        for at in 0..5 {
          arguments[at] = values[pick / values.size.pow(at) % values.size]
        }

        call = Call { abi: abi.code, number, arguments }
        expect stops(call) == (call.aim() is not :at(:nothing))
      }
    }
  }
}

test "no other call of a known ABI is stopped, and every call of another is" {
  for abi in Abi.all.map(known => known.code) + [0x4000_0028] {
    for number in 0..1000 {
      for start in [0, calls.first_foreign_number] {
        call = Call { abi, number: start + u32(number), arguments: [2; 6] }
        expect stops(call) == (call.aim() is not :at(:nothing))
      }
    }
  }
}
