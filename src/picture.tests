import codec
import crc

fn hex(digits: Str) -> List<u8> {
  codec.from_hex(digits.replace(" ", "")) else panic("that's hex")
}

fn segment(marker: u8, body: [u8]) -> List<u8> {
  var bytes: List<u8> = [0xff, marker]
  bytes.put_be16(u16(body.size + 2))
  concat([bytes, body])
}

// The pixels have an escaped 0xff and a restart marker, neither of which ends a scan.
fn scan() -> List<u8> { concat([segment(0xda, "scan"), hex("12 ff00 34 ffd0 56")]) }

fn jpeg_of(segments: [u8]) -> List<u8> { concat([hex("ffd8"), segments, hex("ffd9")]) }

// A real PNG of one pixel, with a text chunk that says "Home".
pub fn tagged_png() -> List<u8> {
  concat([plain_png()[..33], hex("00000006 74455874 4100 486f6d65 00000000"), plain_png()[33..]])
}

pub fn plain_png() -> List<u8> {
  concat([
    hex("89504e470d0a1a0a 0000000d 49484452 00000001 00000001 0802000000 907753de"),
    hex("0000000c 49444154 789c63f8cfc0000003010100 c9fe92ef 00000000 49454e44 ae426082"),
  ])
}

expect without_metadata(tagged_png()) == plain_png()

test "a JPEG keeps its pixels, its colors and which way is up, and nothing else" {
  exif = each(
    hex("4949 2a00 08000000 0200 2588 0400 01000000 26000000 1201 0300 01000000 06000000"),
    hex("4d4d 002a 00000008 0001 0112 0003 00000001 00060000"),
  )
  colors = segment(0xe2, "ICC_PROFILE and so on")
  tagged = jpeg_of(concat([
    segment(0xe1, concat(["Exif\0\0", exif, "Home"])),
    colors,
    scan(),
    segment(0xfe, "Home"),
    scan(),
  ]))
  upright =
    concat(["Exif\0\0", hex("4d4d 002a 00000008 0001 0112 0003 00000001 00060000 00000000")])
  expect without_metadata(concat([tagged, "Home"]))
    == jpeg_of(concat([segment(0xe1, upright), colors, scan(), scan()]))
}

// Puts a chunk into `plain_png`, after its header.
fn png_with(name: Str, data: [u8]) -> List<u8> {
  var chunk = List<u8>()
  chunk.put_be32(u32(data.size))
  chunk.extend(concat([name, data]))
  chunk.put_be32(crc.crc32(0, concat([name, data])))
  concat([plain_png()[..33], chunk, plain_png()[33..]])
}

test "a PNG keeps which way is up, and no other Exif" {
  upright = hex("4d4d 002a 00000008 0001 0112 0003 00000001 00060000 00000000")
  expect without_metadata(png_with("eXIf", concat([upright, "Home"]))) == png_with("eXIf", upright)
}

test "a JPEG may have padding before a restart marker" {
  file = jpeg_of(concat([segment(0xda, "scan"), hex("12 ff ffd0 34 56 78")]))
  expect without_metadata(file) == file
}

// Exif whose directory has the orientation among some other fields, and is followed by their data.
fn exif_of(orientation: u16, is_big_endian: Bool, before: Size, secret: [u8]) -> List<u8> {
  var exif: List<u8> = if is_big_endian {
    hex("4d4d 002a 00000008")
  } else {
    hex("4949 2a00 08000000")
  }

  var shorts: List<u16> = [u16(before + 1)]
  for tag in 0..before { shorts.extend([u16(0x0100 + tag), 3, 0, 1, 7, 0]) }
  count: [u16] = if is_big_endian { [0, 1] } else { [1, 0] }
  shorts.extend([0x0112, 3, count[0], count[1], orientation, 0, 0, 0])
  for short in shorts {
    if is_big_endian { exif.put_be16(short) } else { exif.put_le16(short) }
  }

  concat([exif, secret])
}

test "either format keeps any orientation, and none of what's with it" (secret: List<u8>) {
  orientation = u16(each(1..=8))
  tagged = exif_of(orientation, each(true, false), each(0, 3), secret[..min(secret.size, 60_000)])
  bare = exif_of(orientation, true, 0, [])
  expect without_metadata(png_with("eXIf", tagged)) == png_with("eXIf", bare)
  expect without_metadata(jpeg_of(segment(0xe1, concat(["Exif\0\0", tagged]))))
    == jpeg_of(segment(0xe1, concat(["Exif\0\0", bare])))
}

test "a JPEG keeps its pixels, whichever markers have padding" (padding: [u8; 5]) {
  parts = [
    segment(0xdb, "table"), segment(0xda, "scan"), hex("ffd0 12 ff00"), hex("ffd1 34"), hex("ffd9"),
  ]
  var padded = hex("ffd8")
  for i, part in parts {
    padded.extend(concat([List.filled(Int(padding[i]) % 3, u8(0xff)), part]))
  }

  clean = without_metadata(padded) else panic("it's a whole JPEG")
  expect clean.filter(it => it != 0xff) == padded.filter(it => it != 0xff)
}

test "a picture that's cut short is refused" {
  file = each(tagged_png(), jpeg_of(scan()))
  for size in 0..file.size { expect without_metadata(file[..size]) is none }
}

test "no bytes cause a panic, and a clean picture is left as it is" (noise: List<u8>) {
  exif = segment(0xe1, concat(["Exif\0\0", noise[..min(noise.size, 60_000)]]))
  for file in [jpeg_of(noise), jpeg_of(exif), png_with("eXIf", noise), concat([png_start, noise])] {
    if without_metadata(file) is some(clean) { expect without_metadata(clean) == clean }
  }
}
