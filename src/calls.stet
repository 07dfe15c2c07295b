// The system calls that can seek, and what each is aimed at.

// A way of calling the system. One process can use several. `code` is from <linux/audit.h>, and
// `word` has the bits of an argument that the system looks at.
pub table Abi | code: u32   | word: u64 {
  x86_64      | 0xc000_003e | long
  i386        | 0x4000_0003 | int
  arm64       | 0xc000_00b7 | long
}

const int: u64 = 0xffff_ffff
const long: u64 = 0xffff_ffff_ffff_ffff

// The calls from this number on are those of x32, another ABI that shares x86-64's code.
pub const first_foreign_number: u32 = 0x4000_0000

// CLONE_UNTRACED, which starts a process whose seeks can't be seen.
const untraced: u64 = 0x80_0000

// IORING_ENTER_REGISTERED_RING, with which a ring isn't named by a descriptor.
const registered_ring: u64 = 0x10

pub type Syscall =
  | lseek
  | llseek
  | pread
  | preadv
  | preadv2
  | sendfile
  | splice
  | copy_file_range
  | io_submit
  | io_uring_setup
  | io_uring_enter
  | clone

pub table syscall(abi: Abi, number: u32) -> Syscall? {
  :x86_64 | 8          => :lseek
  :x86_64 | 17         => :pread
  :x86_64 | 40         => :sendfile
  :x86_64 | 56         => :clone
  :x86_64 | 209        => :io_submit
  :x86_64 | 275        => :splice
  :x86_64 | 295        => :preadv
  :x86_64 | 326        => :copy_file_range
  :x86_64 | 327        => :preadv2
  :i386   | 19         => :lseek
  :i386   | 120        => :clone
  :i386   | 140        => :llseek
  :i386   | 180        => :pread
  :i386   | 187 or 239 => :sendfile
  :i386   | 248        => :io_submit
  :i386   | 313        => :splice
  :i386   | 333        => :preadv
  :i386   | 377        => :copy_file_range
  :i386   | 378        => :preadv2
  :arm64  | 2          => :io_submit
  :arm64  | 62         => :lseek
  :arm64  | 67         => :pread
  :arm64  | 69         => :preadv
  :arm64  | 71         => :sendfile
  :arm64  | 76         => :splice
  :arm64  | 220        => :clone
  :arm64  | 285        => :copy_file_range
  :arm64  | 286        => :preadv2
  _       | 425        => :io_uring_setup
  _       | 426        => :io_uring_enter
  _       | _          => none
}

pub const last_number: u32 = 426

claim every abi: Abi, number: u32 {
  if number > last_number { syscall(abi, number) is none }
}

// That the bits of an argument that are in `mask` equal `value`.
pub data Condition { argument: Int where 0 <= it < 6, mask: u64, value: u64 }

// A call that meets all of these isn't a seek. If there are none, it always may be.
pub fn Syscall.exemption(self, abi: Abi) -> List<Condition> {
  from_here: u64 = 1  // SEEK_CUR
  match self {
    :lseek => [is_zero(1, abi.word), Condition { argument: 2, mask: int, value: from_here }]
    :llseek => [
      is_zero(1, int),
      is_zero(2, int),
      Condition { argument: 4, mask: int, value: from_here },
    ]
    :pread | :preadv | :io_submit | :io_uring_setup => []
    :io_uring_enter => [is_zero(1, int)]  // It submits nothing.
    :clone => [is_zero(0, untraced)]

    // An offset of -1, or a null pointer to one, means to read on from the current position.
    :preadv2 if abi is :i386 => [is_minus_one(3, int), is_minus_one(4, int)]
    :preadv2 => [is_minus_one(3, long)]
    :sendfile => [is_zero(2, abi.word)]
    :splice | :copy_file_range => [is_zero(1, abi.word)]
  }
}

fn is_zero(argument: Int, mask: u64) -> Condition { Condition { argument, mask, value: 0 } }

fn is_minus_one(argument: Int, mask: u64) -> Condition { Condition { argument, mask, value: mask } }

// A request to the system, as it was made. `abi` is an Abi's code, or that of another.
pub data Call { abi: u32, number: u32, arguments: [u64; 6] }

// What a request seeks in. It's `unknown` if it may be a seek in anything.
pub type Target = nothing | descriptor(u32) | unknown

// A call's target, or else where the requests that it hands over are.
pub type Aim = at(Target) | batch(count: u64, address: u64) | new_ring(address: u64) | ring(u32)

pub fn Call.aim(self) -> Aim {
  // On x86-64, lseek is a seek unless it only asks for the position. pread and preadv always are.
  spec in_first = Aim.at(:descriptor(u32.wrap(@arguments[0])))
  spec only_asks = @arguments[1] == 0 and u32.wrap(@arguments[2]) == 1
  claim if @abi == 0xc000_003e and @number == 8 {
    result == if only_asks { :at(:nothing) } else { in_first }
  }

  claim if @abi == 0xc000_003e and @number is 17 | 295 { result == in_first }

  abi = Abi.all.first_where(known => known.code == @abi) else return :at(:unknown)
  if @number >= first_foreign_number { return :at(:unknown) }

  kind = syscall(abi, @number) else return :at(:nothing)
  exemption = kind.exemption(abi)
  if not exemption.is_empty() and exemption.all(condition => @meets(condition)) {
    return :at(:nothing)
  }

  [first, second, third, fourth, _, _] = @arguments
  match kind {
    :lseek | :llseek | :pread | :preadv | :preadv2 | :splice | :copy_file_range =>
      :at(:descriptor(u32.wrap(first)))
    :sendfile => :at(:descriptor(u32.wrap(second)))
    :io_submit => if abi is :i386 { :at(:unknown) } else { :batch(second, third) }
    :io_uring_setup => :new_ring(second & abi.word)
    :io_uring_enter => if (fourth & registered_ring) == 0 {
      :ring(u32.wrap(first))
    } else {
      :at(:unknown)
    }
    :clone => :at(:unknown)
  }
}

fn Call.meets(self, condition: Condition) -> Bool {
  (@arguments[condition.argument] & condition.mask) == condition.value
}
