// Lets tests look inside a front, for what its answers alone wouldn't show.

pub fn rows_of(front: Front) -> read Rows { front.rows }

pub fn catalog_of(front: Front) -> read Catalog { front.catalog }

pub fn bounds_of(front: Front) -> stock.Bounds { front.stock.bounds }
