// What a user asks for: the total of p^power over the primes p up to a limit, in one class.
import ./width { Limit, Power, max_limit }

pub type Modulus = Int where 1 <= it <= max_limit

// The numbers that leave `remainder` when they're divided by `modulus`.
pub data Class { remainder: Int, modulus: Modulus } where 0 <= remainder < modulus

pub const unrestricted = Class { remainder: 0, modulus: 1 }

pub data Request { limit: Limit, power: Power, class: Class }

// The totals of every class of a modulus.
pub data Listing {
  limit: Limit,
  power: Power,
  modulus: Modulus,
  outer_limit: Limit = 0,  // it may sweep as many classes at once as a list up to this may
}

pub fn Listing.of_class(self, remainder: Int) -> Request {
  Request { limit: @limit, power: @power, class: Class { remainder, modulus: @modulus } }
}

pub fn Listing.whole(self) -> Request {
  Request { limit: @limit, power: @power, class: unrestricted }
}

// The primes from `first` up to a request's limit. Their total is that of the request, which is the
// range's upper end, less that of its lower end.
pub data Range { first: Limit, upper: Request } where first <= upper.limit

// The request for the primes that the range leaves out, or none if it leaves out no prime.
pub fn Range.lower(self) -> Request? { Request { ..@upper, limit: try limit_below(@first) } }

// The same for every class of a modulus.
pub data RangeListing { first: Limit, upper: Listing } where first <= upper.limit

// Below this limit, a class's total takes too little time to be worth a sweep with large tables.
const least_slow_limit = 1 << 28

// A slow lower end can be swept whenever the upper one can, or no allowance would make the list
// quick.
pub fn RangeListing.lower(self) -> Listing? {
  limit = try limit_below(@first)
  Listing { ..@upper, limit, outer_limit: if limit >= least_slow_limit { @upper.limit } else { 0 } }
}

pub fn RangeListing.of_class(self, remainder: Int) -> Range {
  Range { first: @first, upper: @upper.of_class(remainder) }
}

pub fn RangeListing.whole(self) -> Range { Range { first: @first, upper: @upper.whole() } }

fn limit_below(first: Limit) -> Limit? {
  if first <= 2 { none } else { first - 1 }
}

pub const max_table_modulus = 1000

pub type TableModulus = Int where 1 <= it <= max_table_modulus

// The totals at every quotient of the limit, in one class or, with no remainder, in each.
pub data Table { limit: Limit, power: Power, modulus: TableModulus, remainder: Int? }
  where if remainder is some(only) { 0 <= only < modulus }

pub fn Table.listing(self) -> Listing {
  Listing { limit: @limit, power: @power, modulus: @modulus }
}

// The single request whose answer is the table's last number.
pub fn Table.last_request(self) -> Request {
  if @remainder is some(only) { @listing().of_class(only) } else { @listing().whole() }
}

pub fn Class.has(self, number: Int) -> Bool { number % @modulus == @remainder }

// The factor that all of the class's members share. If it isn't 1, no other member can be prime.
pub fn Class.common_factor(self) -> Int { @remainder.gcd(@modulus) }

// The sieve only looks at odd numbers. A class's odd members are a class of this even modulus.
pub fn Class.even_modulus(self) -> u64 {
  u64(if @modulus % 2 == 0 { @modulus } else { 2 * @modulus })
}

pub fn Class.odd_remainder(self) -> u64 {
  require @common_factor() == 1

  u64(if @remainder % 2 == 1 { @remainder } else { @remainder + @modulus })
}

// The odd members of a class are just the members of that class of the even modulus.
pub proof fn odd_members_are_one_class(class: Class, number: Size) {
  require class.common_factor() == 1
  claim (number % class.even_modulus() == class.odd_remainder())
    == (number % 2 == 1 and number % class.modulus == class.remainder)
}
