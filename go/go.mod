module logmask

go 1.24
