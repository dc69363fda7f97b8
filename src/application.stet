// An application for a fence: the lots that it's on, which count as one.

pub type Application { pub readonly lots: Set<u32> }  // They're in the table's order.

pub fn Application.new(lots: [u32]) -> Application { Application { lots: Set.of(lots.sorted()) } }
