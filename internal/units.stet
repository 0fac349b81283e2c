// The sizes and kinds of address that the machine and the mapping layer share.

pub const page_size = 4096
pub const max_colors = 8

// The number of a virtual page.
pub type Page = distinct u32

// A page's number, or `no_page`. It's half the size of an optional.
pub type PackedPage = u32

// A machine's count of pages is a u32, so no page has this number.
pub const no_page: PackedPage = 0xffff_ffff

// The number of a physical page.
pub type Frame = distinct u32

// The position of a byte in its page.
pub type Offset = Int where 0 <= it < page_size

// A page-sized part of the cache. Pages of the same color land on the same cache positions.
pub type Color = Int where 0 <= it < max_colors

// The size of the cache in pages. The low bits of a page's number are its color.
pub type ColorCount = Int where 1 <= it <= max_colors and it.is_power_of_two()

// Whether `size` bytes that start at `offset` are all inside one page.
pub fn fits_in_page(offset: Int, size: Size) -> Bool { 0 <= offset <= page_size - size }

// Adds one to a count. Its overflow is the only panic that a Mapper's claims allow.
pub fn increment(edit count: Size) { count += 1 }

// Lets a claim count an event that may not have happened.
pub spec fn one_if(condition: Bool) -> Int {
  if condition { 1 } else { 0 }
}
