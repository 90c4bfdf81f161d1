// Reads the list that staff supply, which has one address on each line.
import ./address { Address }

pub data BadLine { number: Int }

// Blank lines are skipped. Any other line that isn't an address fails the whole list, so that a
// subscriber is never dropped unnoticed.
pub fn parse(list: [u8]) -> Set<Address> fails BadLine {
  var addresses = Set<Address>(), number = 0
  for line in list.utf8_lossy().trim_prefix("\u{FEFF}").split('\n') {
    number += 1
    if line.is_blank() { continue }
    addresses.add(Address.parse(line.trim()) else fail BadLine { number })
  }

  addresses
}

expect parse("\u{FEFF}ann@example.com\r\n\n  bo@example.com \nann@EXAMPLE.com").size == 2
expect parse("ann@example.com\n\nBo <bo@example.com>\n") fails BadLine { number: 3 }
