// Turns a computed value back into a sample.

// A value beyond the sample range stops at its end.
pub fn nearest_sample(value: F64) -> i16 { i16(value.round().to_int_clamped(-32_768, 32_767)) }
