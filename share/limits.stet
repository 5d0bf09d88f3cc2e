// A competition piece lasts some eight minutes, and a band can only learn a few versions of each
// section. These also bound the work of finding the best way, and keep its map readable.
pub const max_sections = 30
pub const max_versions = 6
