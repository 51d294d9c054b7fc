// The currency marks that an amount may have. They're listed, since any other word beside a number
// may change what it means, as in 12k, 1.5 MIO, 20% or 50¢.

const symbols = """
  $ £ ¥ € ₹ ₽ ₩ ₪ ₫ ₭ ₮ ₱ ₴ ₸ ₺ ₼ ₾ ₡ ₦ ₨ ₲ ₵ ฿ ៛ ৳ ֏ ￥ ＄ 元 円
  A$ AU$ C$ CA$ HK$ MX$ NT$ NZ$ R$ RD$ S$ US$ CN¥ JP¥ GH₵
  Fr Fr. SFr. Ft Kč kr kr. Kr Kr. Ksh KSh lei Lei R RM Rp Rp. Rs Rs. S/ S/. TL zł
  грн грн. лв лв. руб руб.
  """

// ISO 4217, with some codes that have been withdrawn but are still in clients' books.
const codes = """
  AED AFN ALL AMD ANG AOA ARS AUD AWG AZN BAM BBD BDT BGN BHD BIF BMD BND BOB BRL BSD BTN BWP BYN
  BZD CAD CDF CHF CLP CNY COP CRC CUP CVE CZK DJF DKK DOP DZD EGP ERN ETB EUR FJD FKP GBP GEL GHS
  GIP GMD GNF GTQ GYD HKD HNL HRK HTG HUF IDR ILS INR IQD IRR ISK JMD JOD JPY KES KGS KHR KMF KPW
  KRW KWD KYD KZT LAK LBP LKR LRD LSL LYD MAD MDL MGA MKD MMK MNT MOP MRU MUR MVR MWK MXN MYR MZN
  NAD NGN NIO NOK NPR NZD OMR PAB PEN PGK PHP PKR PLN PYG QAR RON RSD RUB RWF SAR SBD SCR SDG SEK
  SGD SHP SLE SOS SRD SSP STN SVC SYP SZL THB TJS TMT TND TOP TRY TTD TWD TZS UAH UGX USD UYU UZS
  VED VES VND VUV WST XAF XCD XCG XOF XPF YER ZAR ZMW ZWG
  """

pub const names: List<Text> = "{symbols} {codes}".words().map(word => copy word).sorted()

// A position in `names`.
pub type Currency = u8 where it < names.size

// A byte that isn't any Currency.
pub const unmarked = u8(names.size)

const by_name = Map.of_pairs(List.filled_by(names.size, at => (copy names[at].bytes, Currency(at))))

pub fn find(word: [u8]) -> Currency? { try by_name.get(word) }
