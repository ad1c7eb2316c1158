import ../bowls { Finish }

pub data Color { red: F64, green: F64, blue: F64 }

pub fn hex(code: Int) -> Color {
  Color { red: F64(code >> 16), green: F64((code >> 8) & 255), blue: F64(code & 255) }
}

pub fn Color.mixed(self, other: Color, share: F64) -> Color {
  Color {
    red: @red + (other.red - @red) * share,
    green: @green + (other.green - @green) * share,
    blue: @blue + (other.blue - @blue) * share,
  }
}

pub fn Color.css(self, opacity: F64 = 1.0) -> Text {
  "rgb({@red.round()} {@green.round()} {@blue.round()} / {opacity.to_fixed(3)})"
}

// Every glaze is pale where it's slack, and deep where it's tight.
pub data Palette { slack: Color, even: Color, tight: Color, petal: Color, petal_base: Color }

pub fn palette_of(finish: Finish) -> Palette {
  match finish {
    :celadon => palette(0xe4eddc, 0x5d9c84, 0x144a44, 0xffe3e6, 0xe2506f)
    :cobalt => palette(0xe0e7f2, 0x4a72bd, 0x111f66, 0xfff3c9, 0xf0a22e)
    :oxblood => palette(0xf2e0d6, 0xb0403f, 0x4a0a17, 0xfffaf0, 0xf3c98b)
    :turquoise => palette(0xe0f0ea, 0x2f9fab, 0x06405c, 0xffd9e4, 0xe8437c)
    :plum => palette(0xece1ec, 0x8c5c9e, 0x2c1250, 0xfff0f3, 0xf2799b)
    :persimmon => palette(0xf6e8d2, 0xcb6b33, 0x66200e, 0xe3ebff, 0x4a63d0)
    :moss => palette(0xeae6cf, 0x74893f, 0x1f3818, 0xffe98f, 0xee7f22)
    :tenmoku => palette(0xecdcc0, 0x6f3818, 0x22100a, 0xffd6c9, 0xd8352f)
    :midnight => palette(0xd8dcec, 0x3c4680, 0x0a0c2a, 0xffffff, 0xf08fb8)
  }
}

fn palette(slack: Int, even: Int, tight: Int, petal: Int, petal_base: Int) -> Palette {
  Palette {
    slack: hex(slack),
    even: hex(even),
    tight: hex(tight),
    petal: hex(petal),
    petal_base: hex(petal_base),
  }
}

expect hex(0x102030).mixed(hex(0x304050), 0.5).css(opacity: 0.5) == "rgb(32 48 64 / 0.500)"

// The color of a crack's tip, and of the guides to it.
pub const ember = hex(0xffc861)
