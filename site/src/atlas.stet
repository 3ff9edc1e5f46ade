// Common markets, for flags and for filling in the form. These are only suggestions, so the lead
// can change them, or add a country that isn't here.
import text_search

pub data Market { code: Text, name: Text, languages: List<Text>, currency: Text }

fn market(code: Str, name: Str, languages: List<Text>, currency: Str) -> Market {
  Market { code, name, languages, currency }
}

// A flag's emoji is its country's code, written in Unicode's regional letters.
pub fn flag(country_name: Str) -> Text {
  found =
    markets.first_where(it => text_search.equals_no_case(it.name, country_name)) else return "🌐"
  found.code.bytes.map(letter => "{Char(regional_letter_a + Int(letter - 'A'))}").join("")
}

const regional_letter_a = 0x1f1e6

expect flag("austria") == "🇦🇹" and flag("Atlantis") == "🌐"

pub const markets: List<Market> = [
  market("DZ", "Algeria", ["Arabic", "French"], "DZD"),
  market("AR", "Argentina", ["Spanish"], "ARS"),
  market("AU", "Australia", ["English"], "AUD"),
  market("AT", "Austria", ["German"], "EUR"),
  market("BD", "Bangladesh", ["Bengali"], "BDT"),
  market("BE", "Belgium", ["Dutch", "French"], "EUR"),
  market("BO", "Bolivia", ["Spanish"], "BOB"),
  market("BR", "Brazil", ["Portuguese"], "BRL"),
  market("BG", "Bulgaria", ["Bulgarian"], "EUR"),
  market("CA", "Canada", ["English", "French"], "CAD"),
  market("CL", "Chile", ["Spanish"], "CLP"),
  market("CN", "China", ["Chinese (Simplified)"], "CNY"),
  market("CO", "Colombia", ["Spanish"], "COP"),
  market("CR", "Costa Rica", ["Spanish"], "CRC"),
  market("CI", "Côte d'Ivoire", ["French"], "XOF"),
  market("HR", "Croatia", ["Croatian"], "EUR"),
  market("CY", "Cyprus", ["Greek"], "EUR"),
  market("CZ", "Czechia", ["Czech"], "CZK"),
  market("DK", "Denmark", ["Danish"], "DKK"),
  market("EC", "Ecuador", ["Spanish"], "USD"),
  market("EG", "Egypt", ["Arabic"], "EGP"),
  market("EE", "Estonia", ["Estonian"], "EUR"),
  market("FI", "Finland", ["Finnish", "Swedish"], "EUR"),
  market("FR", "France", ["French"], "EUR"),
  market("DE", "Germany", ["German"], "EUR"),
  market("GH", "Ghana", ["English"], "GHS"),
  market("GR", "Greece", ["Greek"], "EUR"),
  market("HU", "Hungary", ["Hungarian"], "HUF"),
  market("IS", "Iceland", ["Icelandic"], "ISK"),
  market("IN", "India", ["Hindi", "English"], "INR"),
  market("ID", "Indonesia", ["Indonesian"], "IDR"),
  market("IE", "Ireland", ["English"], "EUR"),
  market("IL", "Israel", ["Hebrew"], "ILS"),
  market("IT", "Italy", ["Italian"], "EUR"),
  market("JP", "Japan", ["Japanese"], "JPY"),
  market("KE", "Kenya", ["English", "Swahili"], "KES"),
  market("LV", "Latvia", ["Latvian"], "EUR"),
  market("LI", "Liechtenstein", ["German"], "CHF"),
  market("LT", "Lithuania", ["Lithuanian"], "EUR"),
  market("LU", "Luxembourg", ["French", "German"], "EUR"),
  market("MY", "Malaysia", ["Malay"], "MYR"),
  market("MT", "Malta", ["Maltese", "English"], "EUR"),
  market("MX", "Mexico", ["Spanish"], "MXN"),
  market("MA", "Morocco", ["Arabic", "French"], "MAD"),
  market("NL", "Netherlands", ["Dutch"], "EUR"),
  market("NZ", "New Zealand", ["English"], "NZD"),
  market("NG", "Nigeria", ["English"], "NGN"),
  market("NO", "Norway", ["Norwegian"], "NOK"),
  market("PK", "Pakistan", ["Urdu", "English"], "PKR"),
  market("PE", "Peru", ["Spanish"], "PEN"),
  market("PH", "Philippines", ["Filipino", "English"], "PHP"),
  market("PL", "Poland", ["Polish"], "PLN"),
  market("PT", "Portugal", ["Portuguese"], "EUR"),
  market("QA", "Qatar", ["Arabic"], "QAR"),
  market("RO", "Romania", ["Romanian"], "RON"),
  market("SA", "Saudi Arabia", ["Arabic"], "SAR"),
  market("SN", "Senegal", ["French"], "XOF"),
  market("RS", "Serbia", ["Serbian"], "RSD"),
  market("SG", "Singapore", ["English"], "SGD"),
  market("SK", "Slovakia", ["Slovak"], "EUR"),
  market("SI", "Slovenia", ["Slovene"], "EUR"),
  market("ZA", "South Africa", ["English"], "ZAR"),
  market("KR", "South Korea", ["Korean"], "KRW"),
  market("ES", "Spain", ["Spanish"], "EUR"),
  market("SE", "Sweden", ["Swedish"], "SEK"),
  market("CH", "Switzerland", ["German", "French", "Italian"], "CHF"),
  market("TH", "Thailand", ["Thai"], "THB"),
  market("TR", "Türkiye", ["Turkish"], "TRY"),
  market("UA", "Ukraine", ["Ukrainian"], "UAH"),
  market("AE", "United Arab Emirates", ["Arabic", "English"], "AED"),
  market("GB", "United Kingdom", ["English"], "GBP"),
  market("US", "United States", ["English"], "USD"),
  market("UY", "Uruguay", ["Spanish"], "UYU"),
  market("VN", "Vietnam", ["Vietnamese"], "VND"),
]
