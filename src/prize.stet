// What teams play for, such as a bye.

// A run of seeds that includes both ends.
pub data Seeds { first: Int, last: Int } where 1 <= first <= last

pub data Prize { name: Text, seeds: Seeds }
