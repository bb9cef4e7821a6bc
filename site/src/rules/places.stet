// A region's districts and facilities.

// `id` stands for the district in an address. Where a district is optional, none stands for the
// whole region.
pub data District { key id: Text, name: Text }

// The visits in an ordinary month. It's never zero, so every missing report has some weight.
pub type Volume = Int where it >= 1

pub data Facility { key id: Int, name: Text, district: District }
