// When two spellings of a phone number or an email address match, and which get a warning.

import unicode
import ./sheet { Place, Problem }

// The roster and each provider spell an address in their own way, as with (312) 555-0101 and
// +13125550101. Returns none for what isn't an address at all, such as "n/a".
pub fn address_key(address: Str) -> Text? {
  spec all_digits = address.bytes.filter(byte => byte is '0'..='9')
  spec has_country_code = all_digits.size == 11 and all_digits[0] == '1'
  claim (result is none) == (not address.has('@') and all_digits.is_empty())
  claim if address.has('@') { result == unicode.name_key(address) }
  claim if not address.has('@') and result is some(key) {
    key.bytes == if has_country_code { all_digits[1..] } else { all_digits }
  }

  if address.has('@') { return unicode.name_key(address) }

  var digits = ""
  for byte in address.bytes {
    if byte is '0'..='9' { digits.push(byte) }
  }

  if digits.is_empty() { return none }
  if digits.size == 11 and digits.starts_with("1") { digits[1..] } else { digits }
}

pub spec fn has_key(addresses: [Text], key: Text) -> Bool {
  any address in addresses { address_key(address) == key }
}

// An address that's written with something else, or without its area code, has a key that matches
// nothing. So an old version could arrive there without leaving the home outdated.
pub fn address_warning(address: Str, place: Place) -> Problem? {
  flaw = try address_flaw(address)
  place.problem("{address} {flaw}, so messages may not be matched to it")
}

fn address_flaw(address: Str) -> Text? {
  key = try address_key(address)
  is_email = key.has('@')
  is_one = if is_email { is_one_email(key) } else { is_one_phone(address, key) }
  if not is_one { return "isn't just one phone number or email address" }
  if not is_email and key.size < 10 and not address.has('+') { return "has too few digits" }
  none
}

const around_emails = ascii_set(" \t\r\n<>()[],:;/#\"")

fn is_one_email(key: Str) -> Bool { key.count("@") == 1 and key.find_in(around_emails) is none }

// A North American number has ten digits after its 1, and no number has more than fifteen.
fn is_one_phone(address: Str, key: Str) -> Bool {
  is_from_abroad = (address.has('+') or key.starts_with("0")) and not key.starts_with("1")
  key.size <= (if is_from_abroad { 15 } else { 10 }) and not has_extension(address)
}

// A digit follows a word, a comma or a # that came after the first digit.
fn has_extension(phone: Str) -> Bool {
  first = phone.bytes.find_where(byte => byte.is_digit()) else return false
  mark = phone.bytes[first..].find_where(byte => byte.is_letter() or byte is ',' | '#')
  mark is some(at) and phone.bytes[first + at..].any(byte => byte.is_digit())
}
