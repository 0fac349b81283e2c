// This lets a test compare the page tables, caches and memories of two Mappers. No build has it.
pub fn have_same_machine(a: Mapper, b: Mapper) -> Bool { a.machine == b.machine }
