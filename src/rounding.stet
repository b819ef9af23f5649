// How finely the options and the sizes are shown.

// A number that was asked for. With all of its digits, a line could run off the paper.
pub fn shown(option: F64) -> F64 { option.round_to(3) }

// A size to carve to. Rounding it to a tenth of a millimetre could move the landing by metres.
pub fn size_text(millimetres: F64) -> Text { millimetres.to_fixed(2) }
