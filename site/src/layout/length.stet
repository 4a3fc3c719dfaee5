// A length on paper is a whole number of 360ths of a millimeter. Points, inches and millimeters are
// all exact in that unit, so nothing falls below a minimum by being rounded.

pub const millimeter = 360
pub const point = 127
pub const inch = 72 * point

expect inch * 10 == 254 * millimeter
