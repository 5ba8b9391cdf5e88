// How a layer's markups are saved. Goods that are sold back and forth gain one with every trip, and
// Postgres is slow to parse and add up hundreds of them as JSON. So a long list is packed.
import bytes { Bytes }
import json { Json }
import time { Date }
import ./layer { Arrival, Markup, Money, Origin }

// The database reads `list`, for each company's total and for the latest shipment. If the markups
// are in `packed`, then `list` has only the totals of the earlier ones, and then the latest.
pub type Markups { list: List<Markup>, packed: List<u8>? = none }
pub Markups is Json { is_saved = true }

// A markup whose seller is that of the one at this position in `list`. Its origin is a tuple, since
// a record inside another is saved with its fields' names.
data Packed is Bytes { seller_at: Int, amount: Money, origin: (Int, Date, Int, Int)? }

// A list is packed once it has more than this many markups beyond one for each company.
const most_repeats = 8

pub fn Markups.new(markups: [Markup]) -> Markups {
  if markups.size <= most_repeats { return Markups { list: markups } }

  var list = layer.by_company(markups[..markups.size - 1])
  if markups.size <= list.size + most_repeats { return Markups { list: markups } }

  list.push(markups[markups.size - 1])
  Markups { packed: bytes.encode(markups.map(markup => pack(markup, list))), list }
}

pub fn Markups.unpacked(self) -> List<Markup> {
  packed = @packed else return @list
  all = bytes.try_decode<List<Packed>>(packed) else panic("only Markups.new packs them")
  all.map(each => each.unpack(@list))
}

// Roughly how many plain markups would take as much memory.
pub fn Markups.size(self) -> Int { @list.size + (@packed?.size else 0) / 64 }

fn pack(markup: Markup, list: [Markup]) -> Packed {
  Packed {
    seller_at: list.find_where(each => each.seller == markup.seller)
      else panic("every seller is listed"),
    amount: markup.amount,
    origin: markup.origin.map(
      origin => (origin.shipment, origin.age.date, origin.age.entry, origin.age.part)
    ),
  }
}

fn Packed.unpack(self, list: [Markup]) -> Markup {
  Markup {
    seller: list[@seller_at].seller,
    amount: @amount,
    origin: @origin.map(((shipment, date, entry, part)) => Origin {
      shipment,
      age: Arrival { date, entry, part },
    }),
  }
}
