module linksizer

go 1.24
