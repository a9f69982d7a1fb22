// How a caller asks for part of a long list.

pub type PageSize = Int where 1 <= it <= 200
