// A region's districts and facilities.

// `name` stands for the district in an address, and `label` is what's shown. Where a district is
// optional, none stands for the whole region.
pub data District { key name: Text, label: Text }

// The visits in an ordinary month. It's never zero, so every missing report has some weight.
pub type Volume = Int where it >= 1

pub data Facility { key id: Int, name: Text, district: District }
