// How typed words are compared.
import unicode

// Chinese keyboards often type full-width letters and digits, which this makes plain.
pub fn fold(text: Str) -> Text { unicode.nfkc(text).lower_ascii() }
