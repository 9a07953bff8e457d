// Removes a photo's metadata, since a phone records where the studio is, and that's often a home.
// Only the parts that are known to be needed for drawing it are kept.
import crc

// Returns none unless the file is a whole JPEG or PNG.
pub fn without_metadata(file: [u8]) -> List<u8>? {
  if file.starts_with(png_start) { return clean_png(file) }
  if file.be16(0) == 0xffd8 { clean_jpeg(file) } else { none }
}

// ## PNG

const png_start: [u8] = [0x89, 'P', 'N', 'G', 0x0d, 0x0a, 0x1a, 0x0a]
const drawn_chunks: [Str] = ["IHDR", "PLTE", "tRNS", "gAMA", "cHRM", "sRGB", "iCCP", "IDAT", "IEND"]

// Each chunk has a length, a name, its data and a checksum. All but the data take four bytes.
fn clean_png(file: [u8]) -> List<u8>? {
  var clean: List<u8> = png_start, at = png_start.size
  loop {
    end = at + 12 + Int(try file.be32(at))
    if end > file.size { return none }
    name = try file[at + 4..at + 8].utf8()
    if drawn_chunks.has(name) { clean.extend(file[at..end]) }
    if name == "eXIf" and bare_exif(file[at + 8..end - 4]) is some(exif) {
      clean.extend(chunk_of("eXIf", exif))
    }

    if name == "IEND" { return clean }
    at = end
  }
}

fn chunk_of(name: Str, data: [u8]) -> List<u8> {
  var chunk = List<u8>()
  chunk.put_be32(u32(data.size))
  chunk.extend(concat([name, data]))
  chunk.put_be32(crc.crc32(0, chunk[4..]))
  chunk
}

// ## JPEG

const start_of_scan = 0xda
const end_of_image = 0xd9
const exif_label = "Exif\0\0"

// Each segment has 0xff, a marker, two bytes of length and its data. Whatever follows the image's
// end is dropped, since phones put more pictures and videos there.
fn clean_jpeg(file: [u8]) -> List<u8>? {
  var clean: List<u8> = [0xff, 0xd8], at = 2
  loop {
    while file.be16(at) == 0xffff { at += 1 }  // These are padding.
    if file.get(at) != 0xff { return none }
    marker = try file.get(at + 1)
    if marker == end_of_image { return concat([clean, file[at..at + 2]]) }

    var end = at + 2 + Int(try file.be16(at + 2))
    if not (at + 4 <= end <= file.size) { return none }
    body = file[at + 4..end]
    if marker == start_of_scan { end = try end_of_scan(file, end) }
    if is_drawn(marker, body) {
      clean.extend(file[at..end])
    } else if body.strip_prefix(exif_label) is some(tagged) and bare_exif(tagged) is some(exif) {
      clean.extend([0xff, 0xe1])
      clean.put_be16(u16(2 + exif_label.size + exif.size))
      clean.extend(concat([exif_label, exif]))
    }

    at = end
  }
}

fn is_drawn(marker: u8, body: [u8]) -> Bool {
  match marker {
    0xe2 => body.starts_with("ICC_PROFILE")
    0xee => body.starts_with("Adobe")  // This says how the colors are encoded.
    0xe0..=0xef | 0xfe => false        // These are for other metadata, and for comments.
    else => true
  }
}

// A scan's pixels follow its segment, and run up to the next marker that isn't a restart. A
// second 0xff is padding, which may come before either.
fn end_of_scan(file: [u8], from: Int) -> Int? {
  for at in from..file.size - 1 {
    if file[at] == 0xff and file[at + 1] is not (0 | 0xd0..=0xd7 | 0xff) { return at }
  }

  none
}

// ## Exif

const orientation_tag = 0x0112

// Returns Exif that has only the orientation, without which a photo from an upright phone would be
// shown on its side.
fn bare_exif(tiff: [u8]) -> List<u8>? {
  orientation = try orientation_in(tiff)
  var exif: List<u8> = ['M', 'M']

  // The directory is at byte 8. It has one field, which is one short, and no directory follows it.
  shorts: [u16] = [42, 0, 8, 1, orientation_tag, 3, 0, 1, orientation, 0, 0, 0]
  for short in shorts { exif.put_be16(short) }
  exif
}

fn orientation_in(tiff: [u8]) -> u16? {
  is_big_endian = tiff.starts_with("MM")
  directory = Int(try (if is_big_endian { tiff.be32(4) } else { tiff.le32(4) }))
  for i in 0..Int(try short_at(tiff, directory)) {
    field = directory + 2 + 12 * i
    if (try short_at(tiff, field)) == orientation_tag { return short_at(tiff, field + 8) }
  }

  none
}

fn short_at(tiff: [u8], at: Int) -> u16? {
  if tiff.starts_with("MM") { tiff.be16(at) } else { tiff.le16(at) }
}
