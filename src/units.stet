// The mill's quantities. Each travels as an unsigned 32-bit count of its last decimal place.
must not panic

pub type FourPlaces = Decimal(4)

pub type Percent = FourPlaces where 0 <= it <= 100
pub type LitersPerHour = Decimal(3) where 0 <= it <= 4_294_967.295
pub type KilogramsPerHour = Decimal(0) where 0 <= it <= 4_294_967_295

// The most that a rate's two registers hold.
pub const max_rate: LitersPerHour = 4_294_967.295

// Returns none if the count stands for more than 100%.
pub fn percent_of_count(count: u32) -> Percent? { Percent.of(FourPlaces.units(count)) }
