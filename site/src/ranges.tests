type Copies = Int where 0 <= it <= 1_250_000
type Tenths = Decimal(1)
type Depth = Tenths where 0.5 <= it <= 2000.0

expect range_of<Copies> == "0 to 1,250,000"
expect range_of<Depth> == "0.5 to 2,000"
