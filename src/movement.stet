// What an accountant records. Each amount is for the whole quantity, and not for each unit.
import time { Date }
import ./code { Code }
import ./layer { Money, Quantity }

// Fifteen digits is the most that every JSON reader keeps exactly.
pub type Amount = Money where 0 <= it <= 9_999_999_999_999.99

pub data Goods { item: Code, quantity: Quantity }
pub data Purchase { item: Code, quantity: Quantity, cost: Amount, added_cost: Amount = 0 }

pub type Movement = purchase(Purchase) | outside_sale(Goods) | write_off(Goods)

// Entries take effect in order of date, and then of id.
pub data Entry { id: Int, date: Date, company: Text, movement: Movement }

// What one company holds of one item.
pub data Stock { company: Text, item: Text }
