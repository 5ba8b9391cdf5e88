// How a layer's markups are saved. Goods that are sold back and forth gain one with every trip, and
// Postgres is slow to parse and add up hundreds of them as JSON. So a long list is packed.
import bytes { Bytes }
import json { Json }
import time { Date }
import ./layer { Arrival, Markup, Money, Origin, booked_by }

// The database reads `list`, for each company's total and for the latest shipment. If the markups
// are in `packed`, then `list` has only the totals of the earlier ones, and then the latest.
pub type Markups { list: List<Markup>, packed: List<u8>? = none }
pub Markups is Json { is_saved = true }

// A markup whose seller is that of the one at this position in `list`. Its origin is a tuple, since
// a record inside another is saved with its fields' names.
data Packed is Bytes { seller_at: Int, amount: Money, origin: (Int, Date, Int, Int)? }

// A list is packed once it has more than this many markups beyond one for each company.
const most_repeats = 8

pub fn Markups.new(markups: [Markup]) -> Markups {
  // Each shipment's markup stays apart, and reads back as it was.
  claim result.unpacked() == markups

  // Reading them back can't panic.
  claim if result.packed is some(saved) {
    bytes.try_decode<List<Packed>>(saved) is some(all)
      and every each in all { 0 <= each.seller_at < result.list.size }
  }

  // What the database reads says the same as they do.
  claim every company: Text {
    booked_by(result.list, company) == booked_by(markups, company)
  }

  claim result.list.last() == markups.last()

  if markups.size <= most_repeats { return Markups { list: markups } }

  var list = layer.by_company(markups[..markups.size - 1])
  if markups.size <= list.size + most_repeats { return Markups { list: markups } }

  list.push(markups[markups.size - 1])
  packed = markups.map(markup => pack(markup, list))
  Markups { packed: bytes.encode(packed), list }
}

pub fn Markups.unpacked(self) -> List<Markup> {
  packed = @packed else return @list
  all = bytes.try_decode<List<Packed>>(packed) else panic("only Markups.new packs them")
  unpack_all(all, @list)
}

fn unpack_all(packed: [Packed], list: [Markup]) -> List<Markup> {
  require packed.all(each => 0 <= each.seller_at < list.size)
  claim never panics
  claim result.size == packed.size
  claim every at, each in packed { result[at] == each.unpack(list) }

  packed.map(each => each.unpack(list))
}

// An estimate of the memory that a Markup takes: its seller's Text, its amount, and an Origin of
// four fields. It only affects how often rows are saved, so it needn't be exact.
const bytes_per_markup = 64

// Roughly how many plain markups would take as much memory.
pub fn Markups.size(self) -> Int { @list.size + (@packed?.size else 0) / bytes_per_markup }

fn pack(markup: Markup, list: [Markup]) -> Packed {
  claim 0 <= result.seller_at < list.size and result.unpack(list) == markup

  Packed {
    seller_at: list.find_where(each => each.seller == markup.seller)
      else panic("every seller is listed"),
    amount: markup.amount,
    origin: markup.origin.map(
      origin => (origin.shipment, origin.age.date, origin.age.entry, origin.age.part)
    ),
  }
}

fn Packed.unpack(self, list: [Markup]) -> Markup {
  Markup {
    seller: list[@seller_at].seller,
    amount: @amount,
    origin: @origin.map(((shipment, date, entry, part)) => Origin {
      shipment,
      age: Arrival { date, entry, part },
    }),
  }
}
