// The colors of the plot. Its key and its tables use these too, so they can't disagree with it.
import ../rules/request { Operation }
import ../rules/rewrites { Band }

pub data Color { red: u8, green: u8, blue: u8 }

fn hex(code: Int) -> Color {
  Color { red: u8.wrap(code >> 16), green: u8.wrap(code >> 8), blue: u8.wrap(code) }
}

pub const paper = hex(0x0a0e16)
pub const gray = hex(0x8794ab)
pub const faded = hex(0x364052)

const first_stream_colors = [
  0x4cc9f0, 0xffb03b, 0xff6b9d, 0x7ee081, 0xb794ff, 0xf9f871, 0xff7452, 0x2ee6c5, 0x6c8cff,
  0xf08cf5, 0xb5d334, 0xffc9b5,
]

// After the colors that were picked by hand, each hue is a golden angle on from the last, which
// keeps streams that start together far apart on the color wheel.
pub fn of_stream(stream: Size) -> Color {
  if first_stream_colors.get(stream) is some(code) { return hex(code) }
  hue = F64(stream) * 2.399963
  Color { red: wave(hue), green: wave(hue - 2.094), blue: wave(hue + 2.094) }
}

fn wave(angle: F64) -> u8 { u8((170.0 + 85.0 * angle.cos()).to_int_clamped(0, 255)) }

pub table of_operation(operation: Operation) -> Color {
  :read  => hex(0x4cc9f0)
  :write => hex(0xff9440)
}

// The sooner a block is overwritten, the hotter it glows.
pub table of_band(band: Band) -> Color {
  :instant      => hex(0xfffbd6)
  :milliseconds => hex(0xffdd4a)
  :hundredths   => hex(0xffa132)
  :tenths       => hex(0xff6256)
  :seconds      => hex(0xdb4bb4)
  :longer       => hex(0x8360f5)
}

expect Set.of(List.filled_by(200, stream => of_stream(stream))).size == 200
