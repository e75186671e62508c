// What each CRC gives for the text "123456789", as published.
const published: List<(Text, u64)> = [
  ("CRC-4/G-704", 0x7),
  ("CRC-5/USB", 0x19),
  ("CRC-6/G-704", 0x06),
  ("CRC-7/MMC", 0x75),
  ("CRC-8/SMBUS", 0xf4),
  ("CRC-8/I-432-1", 0xa1),
  ("CRC-8/ROHC", 0xd0),
  ("CRC-8/SAE-J1850", 0x4b),
  ("CRC-8/AUTOSAR", 0xdf),
  ("CRC-8/MAXIM-DOW", 0xa1),
  ("CRC-8/NRSC-5", 0xf7),
  ("CRC-8/CDMA2000", 0xda),
  ("CRC-8/DVB-S2", 0xbc),
  ("CRC-10/ATM", 0x199),
  ("CRC-12/DECT", 0xf5b),
  ("CRC-15/CAN", 0x59e),
  ("CRC-16/XMODEM", 0x31c3),
  ("CRC-16/IBM-3740", 0x29b1),
  ("CRC-16/SPI-FUJITSU", 0xe5cc),
  ("CRC-16/GENIBUS", 0xd64e),
  ("CRC-16/KERMIT", 0x2189),
  ("CRC-16/MCRF4XX", 0x6f91),
  ("CRC-16/IBM-SDLC", 0x906e),
  ("CRC-16/ISO-IEC-14443-3-A", 0xbf05),
  ("CRC-16/ARC", 0xbb3d),
  ("CRC-16/MODBUS", 0x4b37),
  ("CRC-16/MAXIM-DOW", 0x44c2),
  ("CRC-16/USB", 0xb4c8),
  ("CRC-16/UMTS", 0xfee8),
  ("CRC-16/CMS", 0xaee7),
  ("CRC-16/DNP", 0xea82),
  ("CRC-16/EN-13757", 0xc2b7),
  ("CRC-16/DECT-X", 0x007f),
  ("CRC-16/T10-DIF", 0xd0db),
  ("CRC-24/OPENPGP", 0x21cf02),
  ("CRC-24/LTE-A", 0xcde703),
  ("CRC-24/BLE", 0xc25a56),
  ("CRC-32/ISO-HDLC", 0xcbf43926),
  ("CRC-32/JAMCRC", 0x340bc6d9),
  ("CRC-32/BZIP2", 0xfc891918),
  ("CRC-32/MPEG-2", 0x0376e6e7),
  ("CRC-32/CKSUM", 0x765e7680),
  ("CRC-32/ISCSI", 0xe3069283),
  ("CRC-32/AIXM", 0x3010bf7f),
  ("CRC-64/ECMA-182", 0x6c40df5f0b497347),
  ("CRC-64/XZ", 0x995dc9bbdf1939fa),
  ("CRC-64/GO-ISO", 0xb90956c775a41001),
]

test "every entry gives its published check" {
  expect entries.map(known => (known.name, known.crc.check("123456789"))) == published
}

test "entries are found by their parameters" {
  expect entries.all(known => name_of(known.crc) == known.name)
  expect name_of(Crc { generator: Generator { width: 8, poly: 7 }, init: 1 }) is none
  expect crcs_with(Generator { width: 16, poly: 0x3d65 }).size == 2
  expect generators_of(24).map(generator => generator.poly) == [0x864cfb, 0x65b]
}
