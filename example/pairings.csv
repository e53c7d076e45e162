visitor,escort
V-101,E-7
V-101,E-9
V-102,E-4
V-103,E-9
