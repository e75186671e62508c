// Well-known CRCs. The solver doesn't need them: they name what it finds, decide between starting
// values that fit equally well, and are all that's tried when the samples leave the generator open.
import ./cyclic { Crc, Generator, Width }

data Entry { name: Text, crc: Crc }

const ones_64: u64 = 0xffff_ffff_ffff_ffff

fn entry(name: Str, width: Width, poly: u64, init: u64, reflects: Bool, xorout: u64) -> Entry {
  generator = Generator { width, poly }
  Entry {
    name,
    crc: Crc { generator, init, reflects_in: reflects, reflects_out: reflects, xorout },
  }
}

const entries: List<Entry> = [
  entry("CRC-4/G-704", 4, 0x3, 0, true, 0),
  entry("CRC-5/USB", 5, 0x05, 0x1f, true, 0x1f),
  entry("CRC-6/G-704", 6, 0x03, 0, true, 0),
  entry("CRC-7/MMC", 7, 0x09, 0, false, 0),
  entry("CRC-8/SMBUS", 8, 0x07, 0, false, 0),
  entry("CRC-8/I-432-1", 8, 0x07, 0, false, 0x55),
  entry("CRC-8/ROHC", 8, 0x07, 0xff, true, 0),
  entry("CRC-8/SAE-J1850", 8, 0x1d, 0xff, false, 0xff),
  entry("CRC-8/AUTOSAR", 8, 0x2f, 0xff, false, 0xff),
  entry("CRC-8/MAXIM-DOW", 8, 0x31, 0, true, 0),
  entry("CRC-8/NRSC-5", 8, 0x31, 0xff, false, 0),
  entry("CRC-8/CDMA2000", 8, 0x9b, 0xff, false, 0),
  entry("CRC-8/DVB-S2", 8, 0xd5, 0, false, 0),
  entry("CRC-10/ATM", 10, 0x233, 0, false, 0),
  entry("CRC-12/DECT", 12, 0x80f, 0, false, 0),
  entry("CRC-15/CAN", 15, 0x4599, 0, false, 0),
  entry("CRC-16/XMODEM", 16, 0x1021, 0, false, 0),
  entry("CRC-16/IBM-3740", 16, 0x1021, 0xffff, false, 0),
  entry("CRC-16/SPI-FUJITSU", 16, 0x1021, 0x1d0f, false, 0),
  entry("CRC-16/GENIBUS", 16, 0x1021, 0xffff, false, 0xffff),
  entry("CRC-16/KERMIT", 16, 0x1021, 0, true, 0),
  entry("CRC-16/MCRF4XX", 16, 0x1021, 0xffff, true, 0),
  entry("CRC-16/IBM-SDLC", 16, 0x1021, 0xffff, true, 0xffff),
  entry("CRC-16/ISO-IEC-14443-3-A", 16, 0x1021, 0xc6c6, true, 0),
  entry("CRC-16/ARC", 16, 0x8005, 0, true, 0),
  entry("CRC-16/MODBUS", 16, 0x8005, 0xffff, true, 0),
  entry("CRC-16/MAXIM-DOW", 16, 0x8005, 0, true, 0xffff),
  entry("CRC-16/USB", 16, 0x8005, 0xffff, true, 0xffff),
  entry("CRC-16/UMTS", 16, 0x8005, 0, false, 0),
  entry("CRC-16/CMS", 16, 0x8005, 0xffff, false, 0),
  entry("CRC-16/DNP", 16, 0x3d65, 0, true, 0xffff),
  entry("CRC-16/EN-13757", 16, 0x3d65, 0, false, 0xffff),
  entry("CRC-16/DECT-X", 16, 0x0589, 0, false, 0),
  entry("CRC-16/T10-DIF", 16, 0x8bb7, 0, false, 0),
  entry("CRC-24/OPENPGP", 24, 0x864cfb, 0xb704ce, false, 0),
  entry("CRC-24/LTE-A", 24, 0x864cfb, 0, false, 0),
  entry("CRC-24/BLE", 24, 0x00065b, 0x555555, true, 0),
  entry("CRC-32/ISO-HDLC", 32, 0x04c11db7, 0xffffffff, true, 0xffffffff),
  entry("CRC-32/JAMCRC", 32, 0x04c11db7, 0xffffffff, true, 0),
  entry("CRC-32/BZIP2", 32, 0x04c11db7, 0xffffffff, false, 0xffffffff),
  entry("CRC-32/MPEG-2", 32, 0x04c11db7, 0xffffffff, false, 0),
  entry("CRC-32/CKSUM", 32, 0x04c11db7, 0, false, 0xffffffff),
  entry("CRC-32/ISCSI", 32, 0x1edc6f41, 0xffffffff, true, 0xffffffff),
  entry("CRC-32/AIXM", 32, 0x814141ab, 0, false, 0),
  entry("CRC-64/ECMA-182", 64, 0x42f0e1eba9ea3693, 0, false, 0),
  entry("CRC-64/XZ", 64, 0x42f0e1eba9ea3693, ones_64, true, ones_64),
  entry("CRC-64/GO-ISO", 64, 0x1b, ones_64, true, ones_64),
]

pub fn name_of(crc: Crc) -> Text? { entries.first_where(known => known.crc == crc)?.name }

pub fn crcs_with(generator: Generator) -> List<Crc> {
  entries.filter_map(known => if known.crc.generator == generator { known.crc } else { none })
}

pub fn generators_of(width: Width) -> List<Generator> {
  var generators = List<Generator>()
  for known in entries {
    if known.crc.generator.width == width { generators.push_unique(known.crc.generator) }
  }

  generators
}

// Whether both init and xorout are ones that could have been guessed.
pub fn has_customary_start(crc: Crc) -> Bool {
  name_of(crc) is not none or (is_uniform(crc, crc.init) and is_uniform(crc, crc.xorout))
}

fn is_uniform(crc: Crc, value: u64) -> Bool { value == 0 or value == crc.generator.ones() }

// Roughly how many bits it takes to write down a CRC's init and xorout: few if they're customary.
pub fn start_bits(crc: Crc) -> Int {
  if name_of(crc) is not none { return 0 }
  [crc.init, crc.xorout].sum(value => {
    if is_uniform(crc, value) { 2 } else { crc.generator.width + 1 }
  })
}
