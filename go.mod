module truelengths

go 1.23
