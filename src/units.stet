// The mill's quantities. Each travels as an unsigned 32-bit count of its last decimal place.

pub type Percent = Decimal(4) where 0 <= it <= 100
pub type LitersPerHour = Decimal(3) where 0 <= it <= 4_294_967.295
