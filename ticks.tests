expect elapsed(100, 350) == 250
expect elapsed(0xffff_ff00, 0x10) == 0x110
expect offset(0x10, 0xffff_ff00) == -0x110
expect later(0xffff_ffff, 2) == 1
expect later(1, -2) == 0xffff_ffff
