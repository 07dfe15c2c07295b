// What a ring of io_uring is about to read, going by its file in /proc/THREAD/fdinfo.

import ./calls { Target }

// This is the offset that means to read on from the current position.
const no_offset: u64 = 0xffff_ffff_ffff_ffff

// IOSQE_FIXED_FILE. The request's `fd` is then a place in the ring's own table.
const registered_file = 1

// The targets of the requests that are waiting in the ring. Old kernels list none, and new ones
// skip the list while the ring is busy.
pub fn targets_in(description: Str) -> List<Target> {
  lines = description.lines()
  at = lines.find_where(line => line.starts_with("SQEs:")) else return [:unknown]
  requests = lines.filter(line => line.contains("opcode:"))
  if lines[at].trim_prefix("SQEs:").trim().to_int() != requests.size { return [:unknown] }
  requests.map(request => target_of(request) else :unknown)
}

// Returns none if the line isn't understood.
fn target_of(request: Str) -> Target? {
  operation = try field(request, "opcode")
  if operation.to_int() is not none { return none }  // Some kernels give only a number.

  // A splice's source isn't shown, but the offset in it is.
  if operation == "SPLICE" {
    return if try field(request, "addr") == "0x{no_offset.hex(16)}" { :nothing } else { :unknown }
  }

  if not operation.starts_with("READ") { return :nothing }
  if try field(request, "off") == "{no_offset}" { return :nothing }
  flags = try (try field(request, "flags")).parse_digits(16)
  if (flags & registered_file) != 0 { return :unknown }
  :descriptor(u32.wrap(try (try field(request, "fd")).to_int()))
}

fn field(request: Str, name: Str) -> Str? {
  (_, rest) = request.cut_text(" {name}:")
  (try rest).cut(',').0
}
