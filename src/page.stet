// The frame around each page of a level's file: a checksum, the size of the contents, the contents
// and then zeros.
import crc

pub const size = 4096

const checksum_size = 4
const frame_size = checksum_size + 2

pub const capacity = size - frame_size

// A page's position in the file.
pub type Number = u32

pub type Kind = header | free_list | nodes

// What's wrong with a level's files.
pub type Damage =
  | bad_page(Number)
  | missing_page(Number)
  | miscounted_pages
  | bad_free_list
  | bad_journal

pub Damage is Shown {
  fn text(self) -> LogLine {
    match self {
      :bad_page(number) => "page {number} is damaged"
      :missing_page(number) => "page {number} is missing"
      :miscounted_pages => "a page is unaccounted for, or is used twice"
      :bad_free_list => "the list of free pages is damaged"
      :bad_journal => "the journal is damaged, or was made for another copy of the pages"
    }
  }
}

// The number and the kind count too, so that one page can't pass for another.
fn checksum(number: Number, kind: Kind, rest: [u8]) -> u32 {
  crc.crc32c(crc.crc32c(u32(Int(kind)), number.le_bytes()), rest)
}

pub fn seal(number: Number, kind: Kind, contents: [u8]) -> List<u8> {
  require contents.size <= capacity

  var image = List.filled(size, u8(0))
  image.store_le16(checksum_size, u16(contents.size))
  image[frame_size..frame_size + contents.size].copy_from(contents)
  image.store_le32(0, checksum(number, kind, image[checksum_size..]))
  image
}

pub fn unseal(number: Number, kind: Kind, image: [u8]) -> List<u8> {
  if image.size != size or image.load_le32(0) != checksum(number, kind, image[checksum_size..]) {
    fail Damage.bad_page(number)
  }

  end = frame_size + Int(image.load_le16(checksum_size))
  image.slice(frame_size, end) else fail Damage.bad_page(number)
}
