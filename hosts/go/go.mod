module quietpeer

go 1.22
