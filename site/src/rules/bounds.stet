// The numbers that the designer may enter. A type and its field on the page share one of these.

pub data Bounds { least: Int, most: Int }

pub const amount = Bounds { least: 0, most: 999 }
pub const quantity = Bounds { least: 0, most: 15_000 }
pub const color_count = Bounds { least: 1, most: 12 }
pub const length = Bounds { least: 5, most: 1500 }
pub const bit_size = Bounds { least: 1, most: 60 }
pub const box_side = Bounds { least: 40, most: 700 }
pub const box_depth = Bounds { least: 10, most: 300 }
pub const margin = Bounds { least: 3, most: 30 }
pub const bleed = Bounds { least: 1, most: 10 }
pub const page_count = Bounds { least: 0, most: 200 }
